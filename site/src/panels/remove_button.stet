import icons { Icon }

// The × on a row. Stet drops the rest of a double click or tap only if it lands on another button,
// and in a list that's keyed by position this view goes on to serve the next row. So each press
// brings a new button, which takes over the keyboard's focus.
pub view RemoveButton(label: Str, on.remove) {
  var presses = 0

  fn press() {
    @presses += 1
    on.remove()
  }

  <button
    key={@presses}
    class="ghost icon small"
    aria-label={label}
    autofocus={@presses > 0}
    on.click={press()}
  >
    <Icon name={icons.x}/>
  </button>
}
