import server/scenarios { kill, start }
import ./main { play }
import ./resort { entry_for, open_resort }
import ./places

with scenarios

test "items are numbered in order, and one that's sent again after a crash is saved once" {
  play(() => {
    resort = open_resort()
    hat = entry_for("Hat", [resort.pool])
    same_call = resort.cleo.with_header("idempotency-key", "hat")
    expect same_call.send(Server.reports.add(hat)) == 1
    kill()
    start([])
    expect same_call.send(Server.reports.add(hat)) == 1
    expect resort.lose("Key", [resort.spa]) == 2
    expect resort.cleo.send(Server.reports.entry(1)) == hat
  })
}

test "a report is refused if its time or its places make no sense" {
  play(() => {
    resort = open_resort()
    var early = entry_for("Hat", [resort.pool])
    early.report.last_seen = Clock.now() + 5m
    expect resort.cleo.send(Server.reports.add(early)) fails e
      and e.message == "That time hasn't come yet."
    expect resort.lose("Hat", ["nowhere"]) fails e and e.message == "There's no such place."
    expect resort.lose("Hat", [resort.spa, resort.spa]) fails e
      and e.message == "Choose each place only once."
    resort.cleo.send(Server.places.set_retired(resort.spa, true))
    expect resort.lose("Hat", [resort.pool, resort.spa]) fails e
      and e.message == "Spa has been retired."
  })
}

test "an attendant can't record an item, or read its entry" {
  play(() => {
    resort = open_resort()
    hat = resort.lose("Hat", [resort.pool])
    adding = Server.reports.add(entry_for("Key", [resort.pool]))
    expect resort.ann.send(adding) fails e and e.kind is :forbidden
    expect resort.ann.send(Server.reports.entry(hat)) fails e and e.kind is :forbidden
  })
}
