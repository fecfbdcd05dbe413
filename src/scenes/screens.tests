// What scenes read and do on the page.
import test_tabs { BrowserTab, css }
import server/scenarios { wait }

pub fn sign_in_by_form(tab: BrowserTab, name: Str, password: Str) {
  tab.type("Email", "{name}@example.com")
  tab.type("Password", password)
  tab.click("Sign in")
}

// The names in the table of items, or the shelf's.
pub fn names(tab: BrowserTab) -> List<Text> { tab.texts(css("tbody .row-link")) }

// The same, after a search of that table.
pub fn search(tab: BrowserTab, words: Str) -> List<Text> {
  tab.type(css("input[type=search]"), words)
  wait(2s)
  names(tab)
}

// The tags in either table.
pub fn tags(tab: BrowserTab) -> List<Text> { tab.texts(css("tbody tr > :nth-child(2)")) }

// What's still to be looked for on a sweep's page.
pub fn to_find(tab: BrowserTab) -> List<Text> { tab.texts(css(".to-find strong")) }

// Each of its other lines, as the item's name and then what became of it.
pub fn settled(tab: BrowserTab) -> List<Text> { tab.texts(css(".settled a, .settled small")) }

// The lines of the history on an item's page or a thing's, newest first.
pub fn history_lines(tab: BrowserTab) -> List<Text> { tab.texts(css(".history p:first-child")) }

// The suggestions on either of those pages.
pub fn suggested(tab: BrowserTab) -> List<Text> { tab.texts(css(".suggestions strong")) }

// Takes a thing off the shelf, from its page.
pub fn take_off(tab: BrowserTab, reason: Str, note: Str = "") {
  tab.click("Take off the shelf")
  tab.click(reason)
  tab.type("A note, which only clerks see", note)
  tab.click("Take it off")
}
