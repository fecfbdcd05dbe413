import calls
import test_tabs { css }
import server/scenarios { becomes_true, kill, start, wait }
import ./main { play }
import ./places
import ./scenes/resort { entry_for, open_resort }
import ./sweeps

with scenarios

test "items are numbered in order, and one that's sent again after a crash is saved once" {
  play(() => {
    resort = open_resort()
    hat = entry_for("Hat", [resort.pool])
    same_call = resort.cleo.with_header("idempotency-key", "hat")
    expect same_call.send(Server.reports.add(hat)) == 1
    kill()
    start([])
    expect same_call.send(Server.reports.add(hat)) == 1
    expect resort.lose("Key", [resort.spa]) == 2
    expect resort.cleo.send(Server.reports.entry(1)) == hat
  })
}

test "a report is refused if its time or its places make no sense" {
  play(() => {
    resort = open_resort()
    var early = entry_for("Hat", [resort.pool])
    early.report.last_seen = Clock.now() + 5m
    expect resort.cleo.send(Server.reports.add(early)) fails e
      and e.message == "That time hasn't come yet."
    expect resort.lose("Hat", ["nowhere"]) fails e and e.message == "There's no such place."
    expect resort.lose("Hat", [resort.spa, resort.spa]) fails e
      and e.message == "Choose each place only once."
    resort.cleo.send(Server.places.set_retired(resort.spa, true))
    expect resort.lose("Hat", [resort.pool, resort.spa]) fails e
      and e.message == "Spa has been retired."
  })
}

test "an attendant can't record an item, or read its entry" {
  play(() => {
    resort = open_resort()
    hat = resort.lose("Hat", [resort.pool])
    adding = Server.reports.add(entry_for("Key", [resort.pool]))
    expect resort.ann.send(adding) fails e and e.kind is :forbidden
    expect resort.ann.send(Server.reports.entry(hat)) fails e and e.kind is :forbidden
  })
}

test "the form explains each mistake, and then saves the report once" with test_tabs {
  play(() => {
    resort = open_resort()
    resort.cleo.send(Server.places.set_retired(resort.beach, true))
    tab = resort.cleo.open_tab("/report")
    expect tab.texts(css(".place-choices label")) == ["Pool deck", "Spa"]
    tab.type("Item", "Straw hat")
    tab.type("Owner", "Mr Lind")
    tab.type("Last seen", "2027-03-02T09:00")
    tab.click("Start the search")
    expect tab.is_visible("Choose at least one place that the owner visited.")
    tab.click("Spa")
    tab.click("Start the search")
    expect tab.is_visible("That time hasn't come yet.")

    tab.click("3 hours ago")
    expect tab.value("Last seen") == "2027-03-01T06:00"
    tab.set_network(:lost_reply(1))
    tab.click("Start the search")
    expect becomes_true(30s, () => tab.address() == "/items/1")
    expect tab.texts(css(".likely-places strong")) == ["Spa"] and tab.is_visible("Mr Lind")
    expect resort.lose("Key", [resort.pool]) == 2
  })
}

test "adding a place to an item that had run out of them asks for that place alone" with test_tabs {
  play(() => {
    resort = open_resort()
    _ = resort.lose("Hat", [resort.pool])
    resort.sweep(resort.pool)
    resort.cleo.send(Server.places.set_retired(resort.pool, true))
    tab = resort.cleo.open_tab("/desk")
    tab.click("Add places for Hat")
    tab.click("Beach")
    tab.click("Save")
    expect tab.is_visible("1 of 2 tried") and resort.waiting_places() == ["Beach"]
    expect tab.count(css("nav .waiting")) == 0
  })
}

test "a new description starts the search over, unless it's a small correction" with test_tabs {
  play(() => {
    resort = open_resort()
    _ = resort.lose("Hat", [resort.pool, resort.spa])
    resort.sweep(resort.pool)
    spa = resort.bo.send(Server.sweeps.start(resort.spa))
    tab = resort.cleo.open_tab("/items/1/edit")
    correction = "It's a small correction, so keep the searches so far"
    expect not tab.is_visible(correction)
    tab.type(each("Item", "What it looks like"), "A red cap")
    is_correction = each(true, false)
    if is_correction { tab.click(correction) }
    tab.click("Save")
    expect tab.address() == "/items/1"
    resort.bo.send(Server.sweeps.finish(spa, ""))
    expect resort.waiting_places().size == if is_correction { 0 } else { 2 }
  })
}

test "if the owner saw it after a sweep began, that place needs another, but not a later one" {
  play(() => {
    resort = open_resort()
    hat = resort.lose("Hat", [resort.pool, resort.spa])
    pool = resort.bo.send(Server.sweeps.start(resort.pool))
    wait(10m)
    seen_again = Clock.now()
    wait(10m)
    resort.bo.send(Server.sweeps.finish(pool, ""))
    resort.sweep(resort.spa)

    resort.edit_report(hat, entry => { entry.report.last_seen = seen_again })
    expect resort.waiting_places() == ["Pool deck"]
  })
}

test "an edit is refused if it's from an attendant, from an old form, or of a closed report" {
  play(() => {
    resort = open_resort()
    hat = resort.lose("Hat", [resort.pool])
    was = resort.cleo.send(Server.reports.entry(hat))
    lind = Entry { ..was, owner: Owner { name: "Lind" } }
    moss = Entry { ..was, owner: Owner { name: "Moss" } }
    expect resort.ann.send(Server.reports.update(hat, Edit.of(was, lind), false)) fails e
      and e.kind is :forbidden
    _ = resort.cleo.send(Server.reports.update(hat, Edit.of(was, lind), false))
    expect resort.cleo.send(Server.reports.update(hat, Edit.of(was, moss), false)) fails e
      and e.code == "changed_elsewhere"

    resort.close(hat, :withdrawn)
    expect resort.cleo.send(Server.reports.update(hat, Edit.of(lind, moss), false)) fails e
      and e.message == "That report is closed. Reopen it to edit it."
  })
}
