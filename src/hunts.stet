// Reads hunts and sweeps from the store.
import ./hunt { Hunt, Visit }
import ./item { Item }
import ./meaning
import ./state { State }
import ./sweep { Sweep }

// Whether this hunt has a true visit for each sweep that had its item on the list, and no others.
// Anyone can claim and leave a place as often as they like, so such a sweep mustn't be among them.
spec fn has_its_visits(db: State, hunt: Hunt) -> Bool {
  every id: Text {
    if db.sweeps.row(id) is some(sweep)
        and sweep.list.has(hunt.number)
        and (sweep.end is none or sweep.end?.outcome == :finished) {
      hunt.visits.get(id) is some(visit)
        and visit.place_id == sweep.place_id
        and visit.started_at == sweep.started_at
        and visit.is_finished == (sweep.end is not none)
    } else {
      not hunt.visits.has(id)
    }
  }
}

// Whether this hunt has the saved item, and all of its visits.
pub spec fn is_whole(db: State, hunt: Hunt) -> Bool {
  identical(db.items.row(hunt.number), some(hunt.item)) and has_its_visits(db, hunt)
}

// A whole hunt gives the answers that the saved rows do.
pub proof fn answers_rightly(db: State, hunt: Hunt) {
  require is_whole(db, hunt)

  claim every id: Text {
    hunt.has_tried(id) == meaning.is_tried(db, hunt.number, hunt.item, id)
  }

  claim every id: Text {
    hunt.needs(id) == meaning.has_open_search(db, hunt.number, id)
  }

  claim hunt.is_exhausted() == meaning.has_run_out(db, hunt.number)
}

pub fn of(db: State, number: Int, take item: Item) -> Hunt {
  claim result.number == number and identical(result.item, item) and has_its_visits(db, result)

  ids = db.sweeps.all_with_key(it => it.visited, number).keys()
  Hunt { number, item, visits: Map.of(ids, id => (copy id, visit(db, id))) }
}

// For a number that came from the store, and not from a caller.
pub fn numbered(db: State, number: Int) -> Hunt {
  claim result.number == number and is_whole(db, result)

  of(db, number, db.items.get(number) else panic("reports are never deleted"))
}

fn visit(db: State, id: Str) -> Visit {
  db.sweeps.read(id, sweep => Visit {
    place_id: sweep.place_id,
    started_at: sweep.started_at,
    is_finished: sweep.is_finished(),
  }) else panic("an index only has saved rows")
}

// Whether these are one whole hunt for each item that's missing, oldest first.
pub spec fn are_all_open(db: State, open: [Hunt]) -> Bool {
  (every hunt in open { is_whole(db, hunt) and hunt.item.status is :missing })
    and (every j in 0..open.size {
      every i in 0..j { open[i].number < open[j].number }
    })
    and every number: Int {
      if meaning.is_missing(db, number) {
        any hunt in open { hunt.number == number }
      }
    }
}

pub fn open(db: State) -> List<Hunt> {
  claim are_all_open(db, result)

  missing = db.items.all_with_key(it => it.missing, true).to_list()
  missing.map(((number, item)) => of(db, number, item))
}

// Counting the open hunts that need a place counts each of its open searches once.
pub proof fn counts_rightly(db: State, open: [Hunt], place_id: Str) {
  require are_all_open(db, open)

  claim open.count(hunt => hunt.needs(place_id)) == meaning.open_searches(db, place_id).size

  prove every hunt in open {
    hunt.needs(place_id) == meaning.has_open_search(db, hunt.number, place_id)
  } by {
    answers_rightly(db, hunt)
  }

  // Both lists have the same numbers, in order and without repeats, so they're the same list.
  needy = open.filter(hunt => hunt.needs(place_id)).map(hunt => hunt.number)
  searches = meaning.open_searches(db, place_id)
  prove every number in needy { searches.has(number) }
  prove every number in searches { needy.has(number) }
  prove needy.strictly_sorted((a, b) => a < b)
  prove searches.strictly_sorted((a, b) => a < b)
  same_members_sorted(needy, searches, (a, b) => a < b)
}

// Those of the open hunts that have run out of places.
pub fn exhausted(db: State, open: [Hunt]) -> List<Hunt> {
  proved require are_all_open(db, open)
  claim every hunt in result { hunt.is_exhausted() and meaning.has_run_out(db, hunt.number) }
  claim result.all_distinct(hunt => hunt.number)
  claim every number: Int {
    if meaning.has_run_out(db, number) {
      any hunt in result { hunt.number == number }
    }
  }

  // Each hunt is whole, so filtering by its answer is filtering by the saved rows.
  prove every hunt in open { hunt.is_exhausted() == meaning.has_run_out(db, hunt.number) } by {
    answers_rightly(db, hunt)
  }

  open.filter(hunt => hunt.is_exhausted())
}

// The same for each item that has been found and not yet returned, with the earliest find first.
pub fn awaiting_owner(db: State) -> List<Hunt> {
  claim every hunt in result { is_whole(db, hunt) and hunt.item.status is :found(_) }
  claim result.all_distinct(hunt => hunt.number)
  claim every number: Int {
    if meaning.awaits_owner(db, number) {
      any hunt in result { hunt.number == number }
    }
  }

  found = db.items.all_with_key(it => it.awaiting_owner, true).to_list()
  found
    .map(((number, item)) => of(db, number, item))
    .sorted_by(hunt => hunt.item.find()?.at else hunt.item.reported_at)
}

// Whether this item has an open search in this place.
pub fn is_needed(db: State, number: Int, place_id: Str) -> Bool {
  claim result == meaning.has_open_search(db, number, place_id)

  db.items.get(number) is some(item) and of(db, number, item).needs(place_id)
}

// The list that someone would receive if they claimed this place now.
pub fn list_for(db: State, place_id: Str) -> List<Int> {
  claim every number: Int {
    result.has(number) == meaning.has_open_search(db, number, place_id)
  }

  claim result.all_distinct(number => number)

  missing = db.items.all_with_key(it => it.missing, true).keys()
  missing.filter(number => is_needed(db, number, place_id))
}

pub fn sweep_in(db: State, place_id: Str) -> (Text, Sweep)? {
  claim if result is some((id, sweep)) {
    db.sweeps.row(id) == sweep and sweep.end is none and sweep.place_id == place_id
  }

  claim every id: Text {
    if db.sweeps.row(id) is some(sweep) and sweep.end is none and sweep.place_id == place_id {
      result is not none
    }
  }

  db.sweeps.all_with_key(it => it.underway_in, place_id).to_list().first()
}

pub fn sweep_by(db: State, searcher_id: Str) -> (Text, Sweep)? {
  claim if result is some((id, sweep)) {
    db.sweeps.row(id) == sweep and sweep.end is none and sweep.searcher_id == searcher_id
  }

  claim every id: Text {
    if db.sweeps.row(id) is some(sweep) and sweep.end is none and sweep.searcher_id == searcher_id {
      result is not none
    }
  }

  db.sweeps.all_with_key(it => it.underway_by, searcher_id).to_list().first()
}

// When a sweep of this place was last finished.
pub fn last_swept(db: State, place_id: Str) -> Moment? {
  latest = db.sweeps.all_by(it => it.finished_in).under(place_id).reversed().limit(1).values()
  latest.first()?.end?.at
}
