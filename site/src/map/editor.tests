import test_tabs { BrowserTab, css, open_tab }
import ../scenes { open_empty, open_example }
import ../steps { barricade, close_middle_of_maple, close_wren_court, house }

with test_tabs

test "the diagram shows every household" {
  tab = open_tab("/")
  expect tab.count(css(".house[data-impact=unaffected]")) == 89
}

test "barricades color each home by what it loses, and the key counts them" {
  tab = open_tab("/")
  close_middle_of_maple(tab)
  expect tab.texts(css(".legend .impact"))
    == ["Inside the closure 12", "Cut off 5", "No way in 12", "No way out 6"]
  expect tab.attribute(house("10 Maple Street"), "data-impact") == "unaffected"
  expect tab.attribute(house("12 Maple Street"), "data-impact") == "inside"
  expect tab.attribute(house("5 Wren Court"), "data-impact") == "cut_off"
  expect tab.attribute(house("7 Maple Court"), "data-impact") == "no_way_in"
  expect tab.attribute(house("1 Mill Lane"), "data-impact") == "no_way_out"
}

test "the diagram draws the closure, its detours and the sign at the trap" {
  tab = open_tab("/")
  close_middle_of_maple(tab)
  expect tab.attribute(css(".party"), "points")
    == "392,368 416,368 464,368 512,368 560,368 608,368 656,368 704,368 728,368"
  expect tab.attribute(css(".diagram .no-entry"), "transform") == "translate(656 104)"

  // Each step has two chevrons, and each of the four names on the way takes the place of four.
  expect tab.count(css(".detour")) == 2
  expect tab.count(css(".detour path")) == 2 * 2 * (6 + 12 + 6) - 4 * 4
}

test "no chevron touches a street's name" {
  set_time_limit(120s)
  place = each(
    "Maple Street, 30 m west of Wren Court",
    "Maple Street, 30 m east of Mill Lane",
    "Orchard Avenue, 10 m west of Birch Street",
    "Orchard Avenue, 50 m south of Maple Street",
    "Birch Street, 50 m south of Orchard Avenue",
    "Birch Street, 30 m south of Chapel Lane",
  )

  tab = open_tab("/")
  tab.click(steps.spot(place))
  chevrons = tab.bounding_boxes(css(".detour path"))
  expect chevrons.size > 0
  for name in tab.bounding_boxes(css(".street-name")) {
    expect not chevrons.any(chevron => chevron.overlaps(name))
  }
}

test "the zoom buttons hide no street and no home" {
  set_time_limit(120s)
  (width, height) = each((360, 740), (740, 900), (1024, 600), (1280, 720), (1920, 1080))
  tab = open_empty(window: (width, height))
  buttons = tab.bounding_box(css(".zoomable-buttons"))
  drawn = tab.bounding_boxes(css(".house, .spot, .main-road"))
  expect drawn.size == 89 + 82 + 2 and not drawn.any(it => it.overlaps(buttons))
}

test "the key explains each mark that a home can have" {
  tab = open_tab("/")
  expect tab.texts(css(".legend li"))[7..] == ["Agreed", "Said no", "Nobody was home"]
}

test "a barricade outlasts a reload, and a tap takes it down" {
  tab = open_tab("/")
  close_wren_court(tab)
  tab.reload()
  expect tab.attribute(css(".barricade"), "transform") == "translate(464 344)"
  tab.click(barricade(1))
  expect tab.count(css(".barricade")) == 0 and tab.count(css(".party")) == 0
}

fn homes_inside(tab: BrowserTab) -> Int { tab.count(css(".house[data-impact=inside]")) }

// Picks up the barricade at the mouth of Wren Court, and holds it near the dead end.
fn hold_near_dead_end(tab: BrowserTab) {
  close_wren_court(tab)
  tab.hover(barricade(1))
  tab.pointer_down()
  tab.hover(steps.spot("Wren Court, 50 m north of Maple Street"))
}

test "the homes follow a barricade as it's dragged, and the drag is one step to undo" {
  tab = open_tab("/")
  hold_near_dead_end(tab)
  expect homes_inside(tab) == 3
  tab.pointer_up()
  expect homes_inside(tab) == 3
  tab.click("Undo")
  expect homes_inside(tab) == 5
  tab.press("ctrl+shift+z")
  expect homes_inside(tab) == 3 and tab.is_disabled("Redo")
}

test "Escape puts a dragged barricade back" {
  tab = open_tab("/")
  hold_near_dead_end(tab)
  tab.press("escape")
  tab.pointer_up()
  expect homes_inside(tab) == 5
}

test "a finger can place, drag and remove a barricade, and an interrupted drag changes nothing" {
  tab = open_empty(has_touch_screen: true)
  tab.tap(steps.spot("Wren Court, 10 m north of Maple Street"))
  for is_interrupted in [true, false] {
    tab.finger_down(barricade(1), 10.0, 10.0)
    tab.finger_move(steps.spot("Wren Court, 30 m north of Maple Street"), 10.0, 10.0)
    tab.finger_move(steps.spot("Wren Court, 50 m north of Maple Street"), 10.0, 10.0)
    if is_interrupted { tab.cancel_touch() } else { tab.finger_up() }
    expect homes_inside(tab) == if is_interrupted { 5 } else { 3 }
  }

  tab.tap(barricade(1))
  expect tab.count(css(".barricade")) == 0
}

fn places(tab: BrowserTab) -> List<Text> {
  List.filled_by(tab.count(css(".barricade")), i => tab.value("Place of barricade {i + 1}"))
}

// A wide window with a mouse, or a phone with a finger.
type Hand = mouse | finger

fn Hand.open_example(self) -> BrowserTab {
  match self {
    :mouse => scenes.open_example(window: (1366, 768))
    :finger => scenes.open_example(window: (390, 768), has_touch_screen: true)
  }
}

// Presses a barricade at the path's first point, and lets go at its last. The points are in pixels
// from the middle of where the barricade stood.
fn Hand.trace(self, tab: BrowserTab, number: Int, path: [(F64, F64)]) {
  map = css(".layers")
  tab.hover(barricade(number))
  (handle, corner) = (tab.bounding_box(barricade(number)), tab.bounding_box(map))
  for i, (right, down) in path {
    x = handle.x + handle.width / 2.0 + right - corner.x
    y = handle.y + handle.height / 2.0 + down - corner.y
    match self {
      :mouse => {
        tab.point_at(map, x, y)
        if i == 0 { tab.pointer_down() }
      }
      :finger => if i == 0 { tab.finger_down(map, x, y) } else { tab.finger_move(map, x, y) }
    }
  }

  if self == :mouse { tab.pointer_up() } else { tab.finger_up() }
}

test "a press that slips near the end of a barricade takes it down" {
  set_time_limit(120s)
  (hand, right) = each((Hand.mouse, 17.0), (Hand.finger, 6.0))
  tab = hand.open_example()
  var others = places(tab)
  _ = others.remove(2)
  hand.trace(tab, 3, [(right, 4.0), (right + 1.0, 4.0)])
  expect places(tab) == others
}

// Presses the barricade at each point. Each press slips outward and back in, which is more than 5
// px in all, and has to take down just that barricade.
fn Hand.check_taps(self, tab: BrowserTab, number: Int, points: [(F64, F64)]) {
  var others = places(tab)
  _ = others.remove(number - 1)
  for (right, down) in points {
    scales = [0.0, 4.5, -4.5].map(slip => 1.0 + slip / right.hypot(down))
    @trace(tab, number, scales.map(scale => (right * scale, down * scale)))
    expect places(tab) == others
    tab.press("ctrl+z")
    test_tabs.wait(1s)
  }
}

// The example's barricade 1 is upright between two houses, and 3 and 4 stand at junctions.
test "a press that stays within 5 px is a tap, at either end of a board and on every corner" {
  set_time_limit(120s)
  (hand, number) = (each(Hand.all), each(1, 3, 4))
  tab = hand.open_example()
  board = tab.bounding_boxes(css(".board"))[number - 1]
  (x, y) = (0.47 * board.width, 0.47 * board.height)
  ends = if x > y { [(-x, 0.0), (x, 0.0)] } else { [(0.0, -y), (0.0, y)] }
  hand.check_taps(tab, number, ends + [(-x, -y), (x, -y), (-x, y), (x, y)])
}

// A finger there is as near to the street as to the barricade, and the browser chooses.
test "a mouse that stays within 5 px taps a barricade from just beside it too" {
  set_time_limit(120s)
  number = each(3, 4)
  tab = Hand.mouse.open_example()
  reach = 0.45 * tab.bounding_box(barricade(number)).width
  angles = List.filled_by(8, i => (45.0 * F64(i)).to_radians())
  Hand.mouse.check_taps(tab, number, angles.map(it => (reach * it.cos(), reach * it.sin())))
}

test "a tap near the end of a barricade doesn't take down the one round the corner" {
  set_time_limit(120s)
  tab = Hand.mouse.open_example()
  before = places(tab)
  tab.click(steps.spot("Maple Street, 10 m east of Mill Lane"))
  Hand.mouse.trace(tab, 3, [(13.0, 4.0)])
  expect places(tab) == before[..2] + before[3..] + ["10 m east of Mill Lane"]
}

test "a press that has got 5 px away is a drag, even if it comes back" {
  set_time_limit(120s)
  (hand, right) = each((Hand.mouse, 17.0), (Hand.finger, 6.0))
  tab = hand.open_example()
  hand.trace(tab, 3, [(right, 4.0), (right + 5.1, 4.0), (right + 1.0, 4.0)])
  expect places(tab).size == 4 and places(tab)[2] == "10 m east of Mill Lane"
}

test "a press that's never nearer to another spot is a tap, even past 5 px" {
  set_time_limit(120s)
  tab = Hand.mouse.open_example()
  others = places(tab)[1..]
  Hand.mouse.trace(tab, 1, [(0.0, 0.0), (8.0, 0.0)])
  expect places(tab) == others and steps.figures(tab) == "18 14 11"
}

test "a barricade that's dragged away and back stays up, and leaves nothing to undo" {
  set_time_limit(120s)
  tab = Hand.mouse.open_example()
  before = places(tab)
  Hand.mouse.trace(tab, 1, [(0.0, 0.0), (42.0, 0.0), (0.0, 0.0)])
  expect before.size == 4 and places(tab) == before and tab.is_disabled("Undo")
}

test "a longer drag moves a barricade" {
  set_time_limit(120s)
  tab = Hand.mouse.open_example()
  Hand.mouse.trace(tab, 3, [(0.0, 0.0), (0.0, -42.0)])
  expect places(tab).size == 4 and places(tab)[2] == "30 m north of Maple Street"
}

// The first finger holds Wren Court's barricade halfway up, and another stands on Birch Street.
fn touch_screen_in_mid_drag() -> BrowserTab {
  tab = open_empty(has_touch_screen: true)
  tab.tap(steps.spot("Wren Court, 10 m north of Maple Street"))
  tab.tap(steps.spot("Birch Street, 30 m south of Orchard Avenue"))
  tab.finger_down(barricade(1), 10.0, 10.0)
  tab.finger_move(steps.spot("Wren Court, 30 m north of Maple Street"), 10.0, 10.0)
  tab
}

test "a second finger can't pick up, steer, drop or take down a barricade during a drag" {
  set_time_limit(120s)
  (touched, slides) = each((1, false), (1, true), (2, false), (2, true))
  tab = touch_screen_in_mid_drag()
  midway: List<Text> = ["30 m north of Maple Street", "30 m south of Orchard Avenue"]

  tab.finger_down(barricade(touched), 15.0, 15.0, finger: 2)
  if slides {
    tab.finger_move(steps.spot("Birch Street, 10 m north of Maple Street"), 10.0, 10.0, finger: 2)
  }

  expect places(tab) == midway
  tab.finger_up(finger: 2)
  expect places(tab) == midway

  tab.finger_move(steps.spot("Wren Court, 50 m north of Maple Street"), 10.0, 10.0)
  tab.finger_up()
  tab.reload()
  expect places(tab) == ["50 m north of Maple Street", "30 m south of Orchard Avenue"]
}

test "a second finger on the street puts up no barricade, and doesn't end the drag" {
  set_time_limit(120s)
  slides = each(false, true)
  tab = touch_screen_in_mid_drag()
  tab.finger_down(steps.spot("Mill Lane, 50 m north of Maple Street"), 10.0, 10.0, finger: 2)
  if slides {
    tab.finger_move(steps.spot("Mill Lane, 10 m north of Maple Street"), 10.0, 10.0, finger: 2)
  }

  tab.finger_up(finger: 2)
  expect places(tab) == ["30 m north of Maple Street", "30 m south of Orchard Avenue"]

  tab.finger_move(steps.spot("Wren Court, 50 m north of Maple Street"), 10.0, 10.0)
  tab.finger_up()
  tab.reload()
  expect places(tab) == ["50 m north of Maple Street", "30 m south of Orchard Avenue"]
}

test "a stray touch that's interrupted doesn't end the mouse's drag" {
  tab = open_empty(has_touch_screen: true)
  hold_near_dead_end(tab)
  tab.finger_down(barricade(1), 10.0, 10.0)
  tab.cancel_touch()
  tab.pointer_up()
  expect homes_inside(tab) == 3
}

test "a touch on a barricade during the mouse's press keeps that from being a tap" {
  tab = open_empty(has_touch_screen: true)
  close_wren_court(tab)
  tab.hover(barricade(1))
  tab.pointer_down()
  tab.finger_down(barricade(1), 10.0, 10.0)
  tab.cancel_touch()
  tab.pointer_up()
  expect homes_inside(tab) == 5
}

test "a barricade can be dragged on a map that's zoomed in" {
  tab = open_tab("/")
  tab.click("Zoom in")
  test_tabs.wait(1s)
  hold_near_dead_end(tab)
  tab.pointer_up()
  expect homes_inside(tab) == 3
}

test "a press that Escape has canceled doesn't take the barricade down" {
  tab = open_tab("/")
  close_wren_court(tab)
  tab.hover(barricade(1))
  tab.pointer_down()
  tab.press("escape")
  tab.pointer_up()
  expect homes_inside(tab) == 5
}

test "a barricade that's dropped on another takes neither down" {
  tab = open_tab("/")
  close_middle_of_maple(tab)
  tab.drag(barricade(1), barricade(2))
  expect tab.count(css(".barricade")) == 4
}

test "a tap on a main road says why nothing happens" {
  tab = open_tab("/")
  tab.fire_event(css(".main-road[data-name='Harbor Road']"), "click")
  expect tab.is_visible("Harbor Road has to stay open for the buses.")
}

test "arrows point the way that cars go, and barricades are numbered as they're listed" {
  tab = open_example()
  expect tab.texts(css(".barricade text")) == ["1", "2", "3", "4"]

  // Mill Lane runs south, and the eastbound detour begins north up Birch Street.
  expect tab.count(css(".arrow[transform='translate(656 104) rotate(90)']")) == 1
  expect tab.count(css(".detour [transform='translate(272 344) rotate(-90)']")) == 2
}
