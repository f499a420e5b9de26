// Helpers for working the page's controls, and reading its words and figures.
import test_tabs { BrowserTab, becomes_true, css, role, wait }

// Lets this much of the town's time pass, in a quarter of the frames.
pub fn hurry(tab: BrowserTab, time: Duration) {
  tab.click("Fast forward")
  wait(time / 4)
  tab.click("Play")
}

// The keeper has four circuits to add to the first wide town.
pub fn lay_keepers_pipes(tab: BrowserTab) {
  for _ in 0..4 { tab.click("Ask the keeper") }
}

pub fn choose_weather(tab: BrowserTab, label: Str) {
  tab.click("Weather")
  tab.click(role(:menuitemradio, label))
}

// What the control shows, and what the top reads.
pub fn weather_shown(tab: BrowserTab) -> List<Text> { tab.texts(css("#chosen-weather, .weather")) }

pub fn messages(tab: BrowserTab) -> List<Text> {
  tab.texts(css(".toast")).map(text => text.replace(" ×", ""))
}

pub fn standing(tab: BrowserTab) -> Text { tab.texts(css(".standing > :not(.mark)")).join("") }

pub fn has_verdict(tab: BrowserTab) -> Bool { tab.count(css(".verdict")) == 1 }

// Hurries a trial to its end, and gives the verdict's lines.
pub fn await_verdict(tab: BrowserTab) -> List<Text> {
  tab.click("Fast forward")
  expect becomes_true(25s, () => has_verdict(tab))
  tab.texts(css(".verdict p:not(.mark), .verdict li"))
}

// Plays a whole trial at this fire, and dismisses the verdict.
pub fn try_fire(tab: BrowserTab, fire: Int) -> List<Text> {
  tab.type("Fire", "{fire}")
  tab.click("Face the blizzard")
  lines = await_verdict(tab)
  tab.click("Back to town")
  lines
}

pub fn figure(tab: BrowserTab, name: Str) -> Int {
  shown = tab.texts(css(".books .{name} dd")).join("")
  shown.replace(",", "").replace("°", "").to_int() else panic("a figure is a number")
}

// Heat added, Held, Delivered and Lost.
pub fn figures(tab: BrowserTab) -> List<Int> {
  ["added", "held", "delivered", "lost"].map(name => figure(tab, name))
}
