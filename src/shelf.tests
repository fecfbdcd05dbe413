import test_tabs { BrowserTab, css }
import server/scenarios { wait }
import ./main { play }
import ./resort { open_resort }
import ./sweeps
import ./things { NewThing }

with scenarios, test_tabs

fn names(tab: BrowserTab) -> List<Text> { tab.texts(css("tbody .row-link")) }

pub fn search(tab: BrowserTab, words: Str) -> List<Text> {
  tab.type(css("input[type=search]"), words)
  wait(2s)
  names(tab)
}

test "an attendant logs a thing from the shelf, once it has a name and a time that has come" {
  play(() => {
    resort = open_resort()
    tab = resort.ann.open_tab("/shelf")
    expect tab.is_visible("Nothing has been handed in.")
    tab.click("Log a thing")
    tab.type(css("dialog input[required]"), " ")
    tab.type("Kind", "Clothing")
    tab.type("What it looks like", "Wide brim")
    tab.type(css("dialog select[required]"), "Pool deck")
    tab.click("Log it")
    expect tab.texts(css(".field-error")) == ["Say what it is, in up to 80 characters."]

    tab.type(css("dialog input[required]"), "Hat")
    tab.type(css("[type=datetime-local]"), "2027-03-01T13:00")
    tab.click("Log it")
    expect tab.texts(css(".field-error")) == ["That time hasn't come yet."]

    tab.type(css("[type=datetime-local]"), "2027-03-01T08:00")
    tab.click("Log it")
    expect tab.is_visible("Tag it H1, and put it on the shelf.") and names(tab) == ["Hat"]
    tab.click("Hat")
    expect tab.texts(css("main hgroup p, .description, .history p")) == [
      "H1 · Clothing · Found in Pool deck, Mar 1, 2027, 8:00 AM",
      "Wide brim",
      "Ann logged it as found in Pool deck",
    ]
  })
}

test "a thing that's logged from a sweep was found there just now, and the list stays as it was" {
  play(() => {
    resort = open_resort()
    _ = resort.lose("Key", [resort.spa])
    tab = resort.bo.open_tab("/sweeps/{resort.bo.send(Server.sweeps.start(resort.spa))}")
    tab.click("Log a thing")
    tab.type("Thing", "Key")
    wait(1h)
    tab.click("Log it")
    expect tab.count(css("dialog")) == 0 and tab.texts(css(".to-find strong")) == ["Key"]
    tab.visit("/shelf/1")
    expect tab.texts(css("main hgroup p"))
      == ["H1 · Something else · Found in Spa, Mar 1, 2027, 10:00 AM"]
  })
}

test "the latest found is first, and anyone can search by name, looks, place or whole tag" {
  play(() => {
    resort = open_resort()
    _ = resort.hand_in("Straw hat", found_at: Clock.now() - 2h)
    key = NewThing { name: "Café key", description: "Brass", place_id: resort.spa }
    _ = resort.bo.send(Server.things.log(key))
    for _ in 3..=12 { _ = resort.hand_in("Sock", found_at: Clock.now() - 3h) }

    tab = resort.bo.open_tab("/shelf")
    expect names(tab)[..3] == ["Café key", "Straw hat", "Sock"]
    expect search(tab, each("KEY cafe", "brass", "spa")) == ["Café key"]
    expect search(tab, "H1") == ["Straw hat"] and search(tab, "11") == ["Sock"]
    tab.visit("/shelf?sort=-name")
    expect names(tab).first() == "Straw hat" and names(tab).last() == "Café key"
  })
}
