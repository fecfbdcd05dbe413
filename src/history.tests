import calls
import test_tabs { css }
import server/scenarios { wait }
import ./decisions
import ./finds
import ./items
import ./main { play }
import ./place { Place, PlaceDetails }
import ./scenes/resort { open_resort }
import ./scenes/staff { rename }
import ./sweeps

with scenarios, test_tabs

test "an item's history has its own events and sweeps, newest first" {
  play(() => {
    resort = open_resort()
    hat = resort.lose("Hat", [resort.pool, resort.spa, resort.beach])
    _ = resort.lose("Key", [resort.pool])
    wait(1m)
    resort.bo.send(Server.sweeps.leave(resort.bo.send(Server.sweeps.start(resort.pool))))
    wait(1m)
    resort.sweep(resort.pool)
    wait(1m)
    spa = resort.ann.send(Server.sweeps.start(resort.spa))
    beach = resort.bo.send(Server.sweeps.start(resort.beach))
    resort.ann.send(Server.finds.report(hat, resort.spa, "In the sauna"))
    wait(1m)
    resort.ann.send(Server.sweeps.finish(spa, ""))
    wait(1m)
    resort.bo.send(Server.sweeps.finish(beach, "High tide"))

    tab = resort.cleo.open_tab("/items/{hat}")
    expect tab.texts(css(".history p")) == [
      "Bo finished a sweep of Beach",
      "That sweep doesn't count for it.",
      "“High tide”",
      "Ann finished a sweep of Spa",
      "Ann found it in Spa",
      "“In the sauna”",
      "Ann finished a sweep of Pool deck",
      "It wasn't there.",
      "Bo's sweep of Pool deck wasn't finished",
      "Cleo took the report",
    ]
  })
}

test "another look or a wrong find changes what a sweep counts for, but not who did what" {
  play(() => {
    resort = open_resort()
    hat = resort.lose("Hat", [resort.pool, resort.spa])
    resort.sweep(resort.pool)
    spa = resort.bo.send(Server.sweeps.start(resort.spa))
    wait(1m)
    resort.bo.send(Server.finds.report(hat, resort.spa, ""))
    wait(1m)
    resort.bo.send(Server.sweeps.finish(spa, ""))
    was = resort.ann.send(Server.items.one(hat)).history
    expect was.map(story => story.verdict) == [none, none, some(:not_there), none]

    wait(1m)
    resort.cleo.send(Server.decisions.reject_find(resort.seen(hat)))
    resort.cleo.send(Server.decisions.look_again(resort.seen(hat), resort.pool))
    since = resort.ann.send(Server.items.one(hat)).history[2..]
    expect since.map(story => (story.at, story.text)) == was.map(story => (story.at, story.text))
    expect since.map(story => story.verdict) == [some(:not_counted), none, some(:not_counted), none]
  })
}

test "renaming a person or a place changes nothing that's said of what they did" {
  play(() => {
    resort = open_resort()
    hat = resort.lose("Hat", [resort.pool, resort.spa])
    resort.sweep(resort.pool)
    wait(1m)
    resort.cleo.send(Server.decisions.look_again(resort.seen(hat), resort.spa))
    resort.ann.send(Server.finds.report(hat, resort.spa, ""))

    rename(resort.ann, "Di")
    rename(resort.cleo, "Ed")
    resort.edit_place(resort.pool, it => { it.name = "Gym" })
    resort.edit_place(resort.spa, it => { it.name = "Pool deck" })

    resort.close(hat, :returned)
    tab = resort.bo.open_tab("/items/{hat}")
    expect tab.texts(css(".history p")) == [
      "Ed returned it to its owner",
      "Ann found it in Spa",
      "Cleo asked for another look in Spa",
      "Ann finished a sweep of Pool deck",
      "It wasn't there.",
      "Cleo took the report",
    ]
    expect tab.has_text(css(".find"), "Found by Ann in Spa")
    expect tab.has_text(css(".likely-places"), "Searched by Ann")
    expect resort.bo.send(Server.finds.report(hat, resort.pool, "")) fails e
      and e.message.starts_with("Ann already found that in Spa.")
  })
}

test "a row that was saved before rows were signed goes by today's names" {
  var db = State()
  db.names.insert("ann", "Ann")
  db.places.insert("spa", Place { details: PlaceDetails { name: "Spa" } })
  event = Event { what: :another_look("spa"), user_id: "ann", at: Moment.epoch() }
  expect event_story(db, event).text == "Ann asked for another look in Spa"
}

test "an edit or an undo from an earlier release reads as it always did" {
  (what, text) = each(
    (Happening.edited(false), "Cleo edited the report"),
    (Happening.edited(true), "Cleo changed what to look for, so every place needed a new search"),
    (Happening.find_undone, "Cleo undid the find"),
  )
  (at, signature) = (Moment.epoch(), Signature { person: "Cleo" })
  expect event_story(State(), Event { what, user_id: "cleo", at, signature }) == Story { at, text }
}
