// Steps and readings that the page tests share.
import test_tabs { BoundingBox, BrowserTab, css, open_tab, role, wait }

// A place on this is given in the picture's own units, and on anything else in pixels.
pub const picture = role(:img, "The millpond")

pub fn open_game() -> BrowserTab {
  tab = open_tab("/")
  tab.set_frame_rate(10)
  tab
}

pub fn open_route(title: Str) -> BrowserTab {
  tab = open_game()
  tab.click("Routes")
  tab.click(title)

  // A press that comes sooner may be taken for the second half of a double click.
  wait(500ms)
  tab
}

// Route 4, with its first pail thrown.
pub fn open_crossing() -> BrowserTab {
  tab = open_route("Across the Pond")
  throw_at(tab, 510, 120)
  tab
}

// For a test that's made by mouse and again by touch.
pub type Pointer = mouse | finger

pub fn Pointer.press(self, tab: BrowserTab, part: Str, x: F64, y: F64) {
  match self {
    :mouse => {
      tab.point_at(part, x, y)
      tab.pointer_down()
    }
    :finger => tab.finger_down(part, x, y)
  }
}

pub fn Pointer.drag(self, tab: BrowserTab, part: Str, x: F64, y: F64) {
  if self == :mouse { tab.point_at(part, x, y) } else { tab.finger_move(part, x, y) }
}

pub fn Pointer.let_go(self, tab: BrowserTab) {
  if self == :mouse { tab.pointer_up() } else { tab.finger_up() }
}

pub fn Pointer.click(self, tab: BrowserTab, part: Str, x: F64, y: F64) {
  @press(tab, part, x, y)
  @let_go(tab)
}

// These use the mouse on the picture.
pub fn point_at(tab: BrowserTab, x: Int, y: Int) { tab.point_at(picture, F64(x), F64(y)) }

pub fn hold_at(tab: BrowserTab, x: Int, y: Int) {
  Pointer.mouse.press(tab, picture, F64(x), F64(y))
}

pub fn throw_at(tab: BrowserTab, x: Int, y: Int) {
  Pointer.mouse.click(tab, picture, F64(x), F64(y))
}

// A pail that's aimed here falls in the pond, well short of the wheel.
const miss = (310, 450)

pub fn aim_to_miss(tab: BrowserTab) { point_at(tab, miss.0, miss.1) }
pub fn throw_to_miss(tab: BrowserTab) { throw_at(tab, miss.0, miss.1) }

// Where things can stand on the first route.
pub type Situation =
  | fresh
  | started_over
  | about_to_finish
  | about_to_be_becalmed
  | miller_aiming
  | miller_sailing
  | finished
  | becalmed
  | demonstrated
  | in_timetable
  | in_help

// Takes a page that has just opened to this situation.
pub fn bring_about(tab: BrowserTab, situation: Situation) {
  match situation {
    :fresh => {}
    :started_over | :about_to_finish | :finished => throw_at(tab, 640, 160)
    :about_to_be_becalmed => for _ in 0..3 { throw_to_miss(tab) }

    // Each pail lands before the next, so taking one back leaves no water in the air.
    :becalmed => for _ in 0..3 {
      throw_to_miss(tab)
      wait(2s)
    }
    :miller_aiming | :miller_sailing | :demonstrated => tab.click("Show me")
    :in_timetable => tab.click("Routes")
    :in_help => tab.click("How to play")
  }

  match situation {
    :started_over => tab.click("Start over")
    :miller_sailing => wait(2s)
    :finished | :demonstrated => wait(7s)
    else => {}
  }
}

pub fn open_at(situation: Situation) -> BrowserTab {
  tab = open_game()
  bring_about(tab, situation)
  tab
}

pub type Passing = by_winding | by_waiting

// Makes three throws that will finish Cold Feet, which is the last route and has the most calls.
// They earn its star, and bring the tallest card.
pub fn throw_for_cold_feet(tab: BrowserTab, passing: Passing) {
  throw_at(tab, 620, 120)
  for (gap, moment, x, y) in [(7900ms, "7.9", 680, 160), (10900ms, "18.8", 590, 160)] {
    if passing == :by_waiting { wait(gap) } else { wind_to(tab, moment) }
    throw_at(tab, x, y)
  }
}

// Sets the slider, to a number of seconds.
pub fn wind_to(tab: BrowserTab, seconds: Str) { tab.type("Time", seconds) }

pub fn wind_to_end(tab: BrowserTab) {
  wind_to(tab, tab.attribute("Time", "max") else panic("the slider has no end"))
}

pub fn is_stopped(tab: BrowserTab) -> Bool {
  tab.attribute(role(:button, "Stop time"), "aria-pressed") == "true"
}

// The numbers in an attribute such as a transform or a path.
pub fn numbers_in(tab: BrowserTab, selector: Str, name: Str) -> List<F64> {
  text = tab.attribute(css(selector), name) else panic("{selector} has no {name}")
  spaced = text.replace("(", " ").replace(")", " ").replace("%", " ")
  spaced.words().list().filter_map(word => word.to_float())
}

pub fn picture_box(tab: BrowserTab) -> BoundingBox { tab.bounding_box(picture) }

// Where the target is drawn, if one is shown.
pub fn target(tab: BrowserTab) -> (F64, F64)? {
  if tab.count(css(".target")) == 0 { return none }
  place = numbers_in(tab, ".target", "transform")
  (place[0], place[1])
}

pub fn aim_taken_back(tab: BrowserTab) -> (F64, F64)? {
  tab.press("z")
  target(tab)
}

pub fn ferry_x(tab: BrowserTab) -> F64 { numbers_in(tab, ".ferry", "transform")[0] }
pub fn drops_drawn(tab: BrowserTab) -> Int { numbers_in(tab, ".spray", "d").size / 4 }

pub fn text_of(tab: BrowserTab, selector: Str) -> Text { tab.texts(css(selector)).join(" | ") }

pub fn reading(tab: BrowserTab) -> Text { text_of(tab, "#moment") }

// The ferry, the drops in flight, in the buckets and in the pond, and the pails.
pub fn instruments(tab: BrowserTab) -> Text {
  "{text_of(tab, "#place")}, {tab.texts(css(".drops b")).join(" / ")}, {text_of(tab, "#pails")}"
}

pub fn marks(tab: BrowserTab) -> List<Text> {
  List.filled_by(
    tab.count(css(".marks span")),
    number => tab.name_of(css(".marks span:nth-child({number + 1})")),
  )
}
