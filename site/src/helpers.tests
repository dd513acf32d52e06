// Steps and readings that the page tests share.
import test_tabs { BrowserTab, css, open_tab, role, wait }

pub fn open_game() -> BrowserTab {
  tab = open_tab("/")
  tab.set_frame_rate(10)
  tab
}

// Moves the pointer to a place that's given in the picture's own units.
pub fn point_at(tab: BrowserTab, x: Int, y: Int) {
  tab.point_at(role(:img, "The millpond"), F64(x), F64(y))
}

pub fn throw_at(tab: BrowserTab, x: Int, y: Int) {
  point_at(tab, x, y)
  tab.pointer_down()
  tab.pointer_up()
}

pub fn open_route(title: Str) -> BrowserTab {
  tab = open_game()
  tab.click("Routes")
  tab.click(title)

  // A press that comes sooner may be taken for the second half of a double click.
  wait(500ms)
  tab
}

// Sets the slider, to a number of seconds.
pub fn wind_to(tab: BrowserTab, seconds: Str) { tab.type("Time", seconds) }

pub fn wind_to_end(tab: BrowserTab) {
  wind_to(tab, tab.attribute("Time", "max") else panic("the slider has no end"))
}

pub fn is_stopped(tab: BrowserTab) -> Bool {
  tab.attribute(role(:button, "Stop time"), "aria-pressed") == "true"
}

// The numbers in an attribute such as a transform or a path.
pub fn numbers_in(tab: BrowserTab, selector: Str, name: Str) -> List<F64> {
  text = tab.attribute(css(selector), name) else panic("{selector} has no {name}")
  spaced = text.replace("(", " ").replace(")", " ").replace("%", " ")
  spaced.words().list().filter_map(word => word.to_float())
}

// Where the target is drawn, if one is shown.
pub fn target(tab: BrowserTab) -> (F64, F64)? {
  if tab.count(css(".target")) == 0 { return none }
  place = numbers_in(tab, ".target", "transform")
  (place[0], place[1])
}

pub fn aim_taken_back(tab: BrowserTab) -> (F64, F64)? {
  tab.press("z")
  target(tab)
}

pub fn ferry_x(tab: BrowserTab) -> F64 { numbers_in(tab, ".ferry", "transform")[0] }
pub fn drops_drawn(tab: BrowserTab) -> Int { numbers_in(tab, ".spray", "d").size / 4 }

pub fn text_of(tab: BrowserTab, selector: Str) -> Text { tab.texts(css(selector)).join(" | ") }

pub fn reading(tab: BrowserTab) -> Text { text_of(tab, "#moment") }

// The ferry, the drops in flight, in the buckets and in the pond, and the pails.
pub fn instruments(tab: BrowserTab) -> Text {
  "{text_of(tab, "#place")}, {tab.texts(css(".drops b")).join(" / ")}, {text_of(tab, "#pails")}"
}

pub fn marks(tab: BrowserTab) -> List<Text> {
  List.filled_by(
    tab.count(css(".marks span")),
    number => tab.name_of(css(".marks span:nth-child({number + 1})")),
  )
}
