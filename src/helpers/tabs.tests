// Reading the page, and filling in its forms.
import test_tabs { BrowserTab, css }

pub fn titles(tab: BrowserTab) -> List<Text> { tab.texts(css(".session-card h3")) }

pub fn badges(tab: BrowserTab) -> List<Text> { tab.texts(css(".badge")) }

pub fn verdict(tab: BrowserTab) -> Text { tab.texts(css(".verdict h2")).join("") }

pub fn pick(tab: BrowserTab, field: Str, typed: Str) {
  tab.type(field, typed)
  tab.press_in(field, "enter")
}

pub fn fill_in(tab: BrowserTab, day: Str) {
  tab.type("Topic", "Water")
  tab.type("Place and address", "Town hall")
  tab.type("Day", day)
  tab.type("Local time", "19:00")
}
