import tasks
import test_tabs { css }
import server/saved_state { fake_tx }
import server/scenarios { TestClient, wait }
import ./board
import ./decisions
import ./item { Report }
import ./items
import ./main { play }
import ./place { Place, PlaceDetails }
import ./scenes/resort { open_resort, Resort }
import ./sweep_lists
import ./sweeps

with scenarios

fn to_find(client: TestClient, sweep_id: Str) -> List<Text> {
  lines = client.send(Server.sweep_lists.one(sweep_id)).lines
  lines.filter(line => line.mark is :to_find).map(line => copy line.item.name)
}

test "a find takes the item off every other list, and off the lists still to come" {
  play(() => {
    resort = open_resort()
    everywhere: List<Text> = [resort.pool, resort.spa, resort.beach]
    (hat, _) = (resort.lose("Hat", everywhere), resort.lose("Key", everywhere))
    pool = resort.ann.send(Server.sweeps.start(resort.pool))
    spa = resort.bo.send(Server.sweeps.start(resort.spa))
    resort.ann.send(Server.finds.report(hat, resort.pool, "Under a lounger"))
    beach = resort.cleo.send(Server.sweeps.start(resort.beach))
    for id in [pool, spa, beach] { expect to_find(resort.bo, id) == ["Key"] }
  })
}

test "of two people who report one item at once, the second is told of the first" {
  play(() => {
    resort = open_resort()
    hat = resort.lose("Hat", [resort.pool])
    crew = [copy resort.ann, copy resort.bo]
    simulate(only: [], () => {
      replies = tasks.map_index(2, i => crew[i].post_call(Server.finds.report(hat, resort.spa, "")))
      expect replies.count(reply => reply.status() == 200) == 1
      expect replies.count(reply => reply.contains("already found that in Spa.")) == 1
    })
  })
}

test "an undone find is back on the finder's list, but a sweep that lost it doesn't count" {
  play(() => {
    resort = open_resort()
    hat = resort.lose("Hat", [resort.pool, resort.spa])
    pool = resort.ann.send(Server.sweeps.start(resort.pool))
    spa = resort.bo.send(Server.sweeps.start(resort.spa))
    resort.ann.send(Server.finds.report(hat, resort.pool, ""))
    resort.ann.send(Server.finds.undo(hat))
    expect to_find(resort.ann, pool) == ["Hat"] and to_find(resort.bo, spa).is_empty()

    resort.ann.send(Server.sweeps.finish(pool, ""))
    resort.bo.send(Server.sweeps.finish(spa, ""))
    places = resort.cleo.send(Server.items.one(hat)).places
    expect places.map(likely => likely.progress is :tried(_)) == [true, false]
  })
}

// Has Ann report an item found at the pool, and then undo that. Her calls add a few milliseconds.
fn find_and_undo(resort: Resort, number: Int, delay: Duration) {
  resort.ann.send(Server.finds.report(number, resort.pool, ""))
  wait(delay)
  resort.ann.send(Server.finds.undo(number))
}

test "a sweep still counts if a find is undone within two minutes" {
  play(() => {
    resort = open_resort()
    (hat, book) = (resort.lose("Hat", [resort.pool]), resort.lose("Book", [resort.pool]))
    pool = resort.ann.send(Server.sweeps.start(resort.pool))
    find_and_undo(resort, hat, 2m - 50ms)
    expect to_find(resort.ann, pool) == ["Hat", "Book"]
    resort.ann.send(Server.sweeps.finish(pool, ""))
    expect resort.exhausted() == [hat, book]
  })
}

test "after a later undo, the sweep counts for the other items alone" with test_tabs {
  play(() => {
    resort = open_resort()
    (hat, book) = (resort.lose("Hat", [resort.pool]), resort.lose("Book", [resort.pool]))
    pool = resort.ann.send(Server.sweeps.start(resort.pool))
    find_and_undo(resort, hat, 2m + 1s)
    expect to_find(resort.ann, pool) == ["Book"]

    resort.ann.send(Server.sweeps.finish(pool, ""))
    expect resort.exhausted() == [book]
    expect resort.ann.send(Server.board.current()).ranked.map(it => (it.place.name, it.searches))
      == [("Pool deck", 1)]
    expect resort.cleo.open_tab("/items/{hat}").texts(css(".history p")) == [
      "Ann finished a sweep of Pool deck",
      "That sweep doesn't count for it.",
      "Ann undid the find too late for that sweep to count",
      "Ann found it in Pool deck",
      "Cleo took the report",
    ]
    expect resort.cleo.send(Server.decisions.close(resort.seen(hat), :not_found)) fails e
      and e.message == "Some of its likely places haven't been tried yet."
  })
}

// A scene can't time a call to the millisecond, so this gives each mutation its time.
test "an undo after exactly two minutes is still a slip, and one a millisecond later isn't" {
  (delay, counts) = each((2m, true), (2m + 1ms, false))
  noon = Moment.epoch() + 12h
  var db = State(), at_noon = fake_tx("ann", noon), later = fake_tx("ann", noon + delay)
  db.places.insert("pool", Place { details: PlaceDetails { name: "Pool deck" } })
  for i, name in ["Hat", "Book"] {
    lost = Report { name, last_seen: noon, place_ids: ["pool"] }
    db.items.insert(i + 1, Item { report: lost, reported_at: noon })
  }

  pool = sweeps.start(edit db, edit at_noon, "pool")
  report(edit db, edit at_noon, 1, "pool", "")
  undo(edit db, edit later, 1)
  sweeps.finish(edit db, edit later, pool, "")
  expect hunts.open(db).map(hunt => hunt.is_exhausted()) == [counts, true]
}

test "each undo is timed from its own find, and a quick one doesn't make up for a late one" {
  play(() => {
    resort = open_resort()
    hat = resort.lose("Hat", [resort.pool])
    pool = resort.ann.send(Server.sweeps.start(resort.pool))
    (first_delay, second_delay, counts) = each((30s, 30s, true), (3m, 1s, false))
    for delay in [first_delay, second_delay] {
      wait(10m)
      find_and_undo(resort, hat, delay)
    }

    resort.ann.send(Server.sweeps.finish(pool, ""))
    expect resort.exhausted().has(hat) == counts
  })
}

test "only its finder can undo a find, and only during their sweep" {
  play(() => {
    resort = open_resort()
    (hat, key) = (resort.lose("Hat", [resort.pool]), resort.lose("Key", [resort.pool]))
    pool = resort.ann.send(Server.sweeps.start(resort.pool))
    resort.ann.send(Server.finds.report(hat, resort.pool, ""))
    resort.ann.send(Server.finds.report(key, resort.spa, ""))
    expect resort.bo.send(Server.finds.undo(hat)) fails e and e.kind is :forbidden
    expect resort.ann.send(Server.finds.undo(key)) fails e and e.kind is :forbidden
    resort.ann.send(Server.sweeps.finish(pool, ""))
    expect resort.ann.send(Server.finds.undo(hat)) fails e and e.kind is :forbidden
  })
}

test "a find has to be of a real item, in a real place" {
  play(() => {
    resort = open_resort()
    hat = resort.lose("Hat", [resort.pool])
    expect resort.ann.send(Server.finds.report(2, resort.pool, "")) fails e and e.kind is :not_found
    expect resort.ann.send(Server.finds.report(hat, "attic", "")) fails e and e.kind is :not_found
  })
}

test "a find and the change to other lists are saved together, whatever crashes" {
  play(() => {
    resort = open_resort()
    hat = resort.lose("Hat", [resort.pool, resort.spa])
    spa = resort.bo.send(Server.sweeps.start(resort.spa))
    same_call = resort.ann.with_header("idempotency-key", "hat")
    finding = Server.finds.report(hat, resort.pool, "")
    _ = simulate(() => same_call.post_call(finding))
    is_found = resort.cleo.send(Server.items.one(hat)).find is not none
    expect to_find(resort.bo, spa).is_empty() == is_found

    same_call.send(finding)
    expect resort.cleo.send(Server.items.one(hat)).history.map(story => copy story.text)
      == ["Ann found it in Pool deck", "Cleo took the report"]
  })
}

test "a find that's being typed is still reported if the clerk asks for another look"
    with test_tabs {
  play(() => {
    resort = open_resort()
    hat = resort.lose("Hat", [resort.pool])
    tab = resort.ann.open_tab("/")
    tab.click("Claim Pool deck")
    tab.click("Found Hat")
    tab.type("Where exactly?", "On the bar")
    resort.cleo.send(Server.decisions.look_again(resort.seen(hat), none))
    wait(15s)
    expect tab.count(css("dialog")) == 1
    tab.click("Report found")
    expect resort.cleo.send(Server.items.one(hat)).find?.spot == "On the bar"
  })
}

type Interruption = another_look | taken_back | found | found_wrongly | withdrawn

test "whatever others do, only its finder closes a find's dialog, and they get an answer"
    with test_tabs {
  play(() => {
    resort = open_resort()
    (cleo, hat) = (resort.cleo, resort.lose("Hat", [resort.pool]))
    sweep = resort.ann.send(Server.sweeps.start(resort.pool))
    is_on_list = each(true, false)
    tab = resort.ann.open_tab(if is_on_list { "/sweeps/{sweep}" } else { "/items/{hat}" })
    tab.click(if is_on_list { "Found Hat" } else { "It's been found" })
    if not is_on_list { tab.type("Place", "Pool deck") }
    tab.type("Where exactly?", "On the bar")

    interruption = Interruption.all[each(0..Interruption.all.size)]
    match interruption {
      :another_look => cleo.send(Server.decisions.look_again(resort.seen(hat), none))
      :taken_back => cleo.send(Server.sweeps.take_back(sweep))
      :found | :found_wrongly => resort.bo.send(Server.finds.report(hat, resort.spa, ""))
      :withdrawn => resort.close(hat, :withdrawn)
    }

    wait(15s)
    expect tab.count(css("dialog")) == 1 and tab.value("Where exactly?") == "On the bar"
    if interruption is :found_wrongly { cleo.send(Server.decisions.reject_find(resort.seen(hat))) }
    tab.click("Report found")
    expect tab.is_visible(match interruption {
      :found => "Bo already found that in Spa. Take yours to the desk as well."
      :withdrawn => "That report has been closed. Take what you found to the desk."
      else => "Well spotted! Take it to the desk, tagged #1."
    })
  })
}
