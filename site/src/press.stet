// One press on a barricade, which ends as a tap or as a drag. The page follows a drag, but nothing
// is saved until it's dropped.
import ./rules/grid { Step }

// A hand slips as it taps, so no barricade moves until a press gets this far from where it began.
const least_drag_pixels = 5.0

type Press =
  | idle
  | held(Grip)
  // It was let go as a tap. A drag ends with a click too, so this is how the click can tell.
  | tapped

// The pointer that picked up the barricade, and the spot where that stood.
data Grip { pointer: Int, from: Step, stage: Stage }

type Stage =
  // The pointer is within 5 px of this place in the window, where it came down. It's a tap unless
  // another pointer has touched a barricade.
  | resting(x: F64, y: F64, is_tap: Bool)
  // It has got 5 px away, but has never been nearer to another spot, so it's still a tap.
  | slipped
  // The barricade is at this spot. It's a drag for good, even if it comes back.
  | dragged(to: Step)

var current = Press.idle

pub data Drag { from: Step, to: Step }

// Where the barricade that's held came from, and where it would be dropped.
pub live drag: Drag? = if @current is :held(grip) {
  Drag { from: grip.from, to: grip.spot() }
} else {
  none
}

pub live is_held = @current is :held(_)

fn Grip.spot(self) -> Step {
  if @stage is :dragged(to) { to } else { @from }
}

pub fn is_tap() -> Bool {
  match @current {
    :idle => false
    :held(grip) => grip.stage is :resting(_, _, true) | :slipped
    :tapped => true
  }
}

pub fn is_held_by(pointer: PointerEvent) -> Bool {
  @current is :held(grip) and grip.pointer == pointer.id
}

pub fn is_steered_by(pointer: PointerEvent) -> Bool {
  :held(grip) = @current else return false
  if grip.pointer != pointer.id { return false }
  :resting(x, y, _) = grip.stage else return true
  (pointer.client_x - x).hypot(pointer.client_y - y) >= least_drag_pixels
}

pub fn begin(spot: Step, pointer: PointerEvent) {
  if pointer.button != 0 or @is_held {
    rule_out_tap()
    return
  }

  stage = Stage.resting(pointer.client_x, pointer.client_y, true)
  @current = :held(Grip { pointer: pointer.id, from: spot, stage })
}

// The barricade waits at its last spot while the pointer is over another barricade.
pub fn steer(nearest: Step, barricades: [Step]) {
  :held(grip) = @current else return
  stage: Stage = if is_tap() and nearest == grip.from {
    :slipped
  } else {
    :dragged(if barricades.has(nearest) { grip.spot() } else { nearest })
  }

  // Most moves change nothing, and any write has the page check all that follows from the drag.
  if stage != grip.stage { @current = :held(Grip { ..grip, stage }) }
}

// Returns what was dropped, if this pointer was holding a barricade.
pub fn release(pointer: PointerEvent) -> Drag? {
  if not is_held_by(pointer) {
    rule_out_tap()
    return none
  }

  dropped = copy @drag
  @current = if is_tap() { :tapped } else { :idle }
  dropped
}

// Puts the barricade back, if one is held.
pub fn cancel() {
  if @is_held { @current = :idle }
}

// Another finger or button can't take over a press, and its click mustn't take a barricade down.
fn rule_out_tap() {
  if edit @current is :held(grip) {
    grip.stage = match grip.stage {
      :resting(x, y, _) => :resting(x, y, false)
      :slipped | :dragged(_) => :dragged(grip.spot())
    }
  } else {
    @current = :idle
  }
}
