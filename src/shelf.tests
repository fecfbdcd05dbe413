import calls { Edit }
import test_tabs { css }
import server/scenarios { wait }
import ./main { play }
import ./places
import ./reports
import ./scenes/clock { march, wait_until }
import ./scenes/resort { add_place, entry_for, open_resort }
import ./scenes/screens { names, search, suggested, tags, take_off }
import ./scenes/staff { joined, rename }
import ./sweeps
import ./things { NewThing }

with scenarios, test_tabs

test "an attendant logs a thing from the shelf, once it has a name and a time that has come" {
  play(() => {
    resort = open_resort()
    tab = resort.ann.open_tab("/shelf")
    expect tab.is_visible("Nothing has been handed in.")
    tab.click("Log a thing")
    tab.type(css("dialog input[required]"), " ")
    tab.type("Kind", "Clothing")
    tab.type("What it looks like", "Wide brim")
    tab.type(css("dialog select[required]"), "Pool deck")
    tab.click("Log it")
    expect tab.texts(css(".field-error")) == ["Say what it is, in up to 80 characters."]

    tab.type(css("dialog input[required]"), "Hat")
    tab.type(css("[type=datetime-local]"), "2027-03-01T13:00")
    tab.click("Log it")
    expect tab.texts(css(".field-error")) == ["That time hasn't come yet."]

    tab.type(css("[type=datetime-local]"), "2027-03-01T08:00")
    tab.click("Log it")
    expect tab.is_visible("Tag it H1, and put it on the shelf.") and names(tab) == ["Hat"]
    tab.click("Hat")
    expect tab.texts(css("main hgroup p, .description, .history p")) == [
      "H1 · Clothing · Found in Pool deck, Mar 1, 2027, 8:00 AM",
      "Wide brim",
      "Ann logged it as found in Pool deck",
    ]
  })
}

test "a thing that's logged from a sweep was found there just now, and the list stays as it was" {
  play(() => {
    resort = open_resort()
    _ = resort.lose("Key", [resort.spa])
    tab = resort.bo.open_tab("/sweeps/{resort.bo.send(Server.sweeps.start(resort.spa))}")
    tab.click("Log a thing")
    tab.type("Thing", "Key")
    wait(1h)
    tab.click("Log it")
    expect tab.count(css("dialog")) == 0 and tab.texts(css(".to-find strong")) == ["Key"]
    tab.visit("/shelf/1")
    expect tab.texts(css("main hgroup p"))
      == ["H1 · Something else · Found in Spa, Mar 1, 2027, 10:00 AM"]
  })
}

test "the latest found is first, and anyone can search by name, looks, place or whole tag" {
  play(() => {
    resort = open_resort()
    _ = resort.hand_in("Straw hat", found_at: Clock.now() - 2h)
    key = NewThing { name: "Café key", description: "Brass", place_id: resort.spa }
    _ = resort.bo.send(Server.things.log(key))
    for _ in 3..=12 { _ = resort.hand_in("Sock", found_at: Clock.now() - 3h) }

    tab = resort.bo.open_tab("/shelf")
    expect names(tab)[..3] == ["Café key", "Straw hat", "Sock"]
    expect search(tab, each("KEY cafe", "brass", "spa")) == ["Café key"]
    expect search(tab, "H1") == ["Straw hat"] and search(tab, "11") == ["Sock"]
    tab.visit("/shelf?sort=-name")
    expect names(tab).first() == "Straw hat" and names(tab).last() == "Café key"
  })
}

test "only clerks see who was given a thing, and its history outlasts the names in it" {
  play(() => {
    resort = open_resort()
    _ = resort.hand_in()
    cleo = resort.cleo.open_tab("/shelf/1")
    take_off(cleo, "It was given to its owner", "Mrs Okafor, room 214")
    expect cleo.is_visible("“Mrs Okafor, room 214”") and cleo.count(css("dialog")) == 0

    ann = resort.ann.open_tab("/shelf/1")
    expect ann.texts(css(".stage")) == ["Given to its owner"] and ann.count(css("main button")) == 0
    ann.visit("/shelf")
    expect names(ann) == ["Hat"] and not ann.received_text().contains("Okafor")
    expect search(ann, each("Okafor", "214")).is_empty()

    cleo.click("Put it back")
    lines: List<Text> = [
      "Cleo put it back on the shelf",
      "Cleo gave it back to its owner",
      "Ann logged it as found in Pool deck",
    ]
    expect resort.thing_history(1) == lines
    rename(resort.ann, "Annie")
    resort.edit_place(resort.pool, it => { it.name = "Lido" })
    expect resort.thing_history(1) == lines
  })
}

test "whatever the table's order, the things on the shelf come first" {
  play(() => {
    resort = open_resort()
    for name in ["Book", "Key", "Doll", "Hat"] { _ = resort.hand_in(name) }
    resort.take_off(1, :mistake)
    resort.take_off(4, :disposed_of)
    tab = resort.ann.open_tab("/shelf")
    expect names(tab) == ["Doll", "Key", "Hat", "Book"]
    expect tab.texts(css("tbody .stage"))
      == ["On the shelf", "On the shelf", "Disposed of", "Logged by mistake"]
    tab.visit("/shelf?sort=tag")
    expect names(tab) == ["Key", "Doll", "Book", "Hat"]
    tab.visit("/shelf?filter=stage:disposed_of")
    expect names(tab) == ["Hat"]
  })
}

test "a clerk's edit only moves the time if they change it, though its field has no seconds" {
  play(() => {
    resort = open_resort()
    wait(30s)
    _ = resort.hand_in("Hta")
    tab = resort.cleo.open_tab("/shelf/1/edit")
    tab.type("Thing", "Hat")
    tab.click("Save")
    tab.click("Edit")
    tab.type("Found at", "2027-03-01T07:30")
    tab.click("Save")
    expect tab.has_text(css("h1"), "Hat")
      and tab.texts(css(".history p"))[..2] == [
        "Cleo changed when it was found from Mar 1, 2027, 9:00 AM to Mar 1, 2027, 7:30 AM",
        "Cleo changed its name, kind or description",
      ]
  })
}

test "things sort by place whatever its capitals, and those found together are suggested by tag" {
  play(() => {
    wait_until("11:00")
    (cleo, ann) = (joined("Cleo", :clerk), joined("Ann"))
    [spa, beach, gym, lobby] = ["Spa", "beach", "Gym", "Lobby"].map(name => add_place(cleo, name))
      else panic("that's four places")
    cleo.send(Server.places.set_retired(gym, true))
    for place_id in [spa, beach, gym] {
      hat = NewThing { name: "Hat", kind: :clothing, place_id, found_at: march(1, "10:00") }
      _ = ann.send(Server.things.log(hat))
    }

    tab = cleo.open_tab("/shelf?sort=place")
    expect tags(tab) == ["H2", "H3", "H1"]
    tab.visit("/shelf?sort=-place")
    expect tags(tab) == ["H1", "H3", "H2"]

    entry = entry_for("Hat", [lobby], kind: :clothing, last_seen: march(1, "09:00"))
    tab.visit("/items/{cleo.send(Server.reports.add(entry))}")
    expect suggested(tab) == ["H1 Hat", "H2 Hat", "H3 Hat"]
  })
}
