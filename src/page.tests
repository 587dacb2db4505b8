// The helpers that fill in the page and read it.
import test_tabs { BrowserTab, css }

pub fn join_by_form(tab: BrowserTab, name: Str) {
  tab.type("Name", name)
  tab.type("Password", "a-password")
  tab.click("Get a bus pass")
}

pub fn sign_in_by_form(tab: BrowserTab, name: Str, password: Str) {
  tab.click("I have a pass")
  tab.type("Name", name)
  tab.type("Password", password)
  tab.click("Sign in")
}

pub fn is_hidden(tab: BrowserTab) -> Bool {
  tab.is_visible("Take a peek") and tab.count(css(".role, .whiff, .fruit, .slide, .notebook")) == 0
}

// Returns a column's cells, counting the names as column 1.
pub fn logbook_column(tab: BrowserTab, number: Int) -> List<Text> {
  tab.texts(css(".logbook tbody tr > :nth-child({number})"))
}

pub fn marked_seats(tab: BrowserTab) -> List<Text> {
  tab.texts(css(".seat.marked:has(.mark) > :first-child"))
}

// The target for a seat on the diagram, whoever is in it.
pub fn seat_button(label: Str) -> Text { css(".seat[aria-label^='{label}']") }

// Whether a rider or the fruit is drawn on this seat.
pub fn is_drawn_on(tab: BrowserTab, target: Str, label: Str) -> Bool {
  styles(tab, target) == styles(tab, seat_button(label))
}

// These are sorted, since the page moves a style to the end when it changes.
fn styles(tab: BrowserTab, target: Str) -> List<Text> {
  style = tab.attribute(target, "style") else panic("it's placed by its style")
  style.split(';').list().map(it => Text(it.trim())).sorted()
}
