import ./hunts
import ./item { Report }
import ./state { State }
import ./sweep { End, Outcome, Sweep }

const noon = Moment.epoch() + 12h

// Item 1 was last seen at noon, by someone who had been to the pool and the spa.
fn hunt_after(sweeps: [Sweep]) -> Hunt {
  report = Report { name: "Hat", last_seen: noon, place_ids: ["pool", "spa"] }
  var db = State()
  for sweep in sweeps { db.sweeps.insert(sweep.place_id, sweep) }
  hunts.of(db, 1, Item { report, reported_at: noon })
}

fn swept(
  place_id: Str,
  outcome: Outcome? = :finished,
  list: List<Int> = [1],
  started_at: Moment = noon + 1h,
) -> Sweep {
  end = outcome.map(it => End { outcome: it, at: started_at + 30m })
  Sweep { place_id, searcher_id: "ann", started_at, list, end }
}

test "a finished sweep counts in its own place alone" {
  hunt = hunt_after([swept("pool")])
  expect not hunt.needs("pool") and hunt.needs("spa") and not hunt.needs("beach")
  expect not hunt.is_exhausted()
  expect hunt_after([swept("pool"), swept("spa")]).is_exhausted()
  expect not hunt_after([swept("pool"), swept("beach")]).is_exhausted()
}

test "a sweep doesn't count for an item that wasn't on its list" {
  expect hunt_after([swept("pool", list: [2, 3])]).needs("pool")
}

test "a sweep that isn't finished counts for nothing" {
  expect hunt_after([swept("pool", each(none, :left, :taken_back))]).needs("pool")
  expect hunt_after([swept("pool", none)]).is_being_searched("pool")
  expect not hunt_after([swept("pool", :left)]).is_being_searched("pool")
}

test "a sweep that began before the item was last seen doesn't count, even if it ended after" {
  expect hunt_after([swept("pool", started_at: noon - 1ms)]).needs("pool")
  expect not hunt_after([swept("pool", started_at: noon)]).needs("pool")
}

test "a sweep that has been set aside doesn't count" {
  var hunt = hunt_after([swept("pool"), swept("spa", none)])
  hunt.item.set_aside = ["pool", "spa"]
  expect hunt.needs("pool") and not hunt.is_being_searched("spa")
  expect not hunt.is_on_list("spa")
}

test "an item that's no longer missing needs no search, and is on no list" {
  var hunt = hunt_after([swept("pool", none)])
  expect hunt.is_on_list("pool")
  hunt.item.status = :withdrawn
  expect not hunt.needs("spa") and not hunt.is_on_list("pool")
  expect not hunt.is_exhausted()
}
