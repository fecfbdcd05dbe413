// Reads hunts and sweeps from the store.
import ./hunt { Hunt }
import ./item { Item }
import ./state { State }
import ./sweep { Sweep }

pub fn of(db: State, number: Int, take item: Item) -> Hunt {
  claim result.number == number and identical(result.item, item)
  claim every id, sweep in result.sweeps { db.sweeps.row(id) == sweep }
  claim every id: Text {
    if db.sweeps.row(id) is some(sweep) and sweep.list.has(number) { result.sweeps.has(id) }
  }

  Hunt { number, item, sweeps: db.sweeps.all_with_key(it => it.listed, number).to_map() }
}

// A hunt for each item that's missing, oldest first.
pub fn open(db: State) -> List<Hunt> {
  claim every hunt in result {
    db.items.row(hunt.number) == hunt.item and hunt.item.status is :missing
  }

  claim every number: Int {
    if db.items.row(number)?.status == :missing {
      any hunt in result { hunt.number == number }
    }
  }

  missing = db.items.all_with_key(it => it.missing, true).to_list()
  missing.map(((number, item)) => of(db, number, item))
}

// The same for each item that has been found and not yet returned, with the earliest find first.
pub fn awaiting_owner(db: State) -> List<Hunt> {
  db.items.all_by(it => it.awaiting_owner).to_list().map(((number, item)) => of(db, number, item))
}

// Whether this item has an open search in this place.
pub fn is_needed(db: State, number: Int, place_id: Str) -> Bool {
  db.items.get(number) is some(item) and of(db, number, item).needs(place_id)
}

// The list that someone would receive if they claimed this place now.
pub fn list_for(db: State, place_id: Str) -> List<Int> {
  claim every number: Int { result.has(number) == is_needed(db, number, place_id) }

  missing = db.items.all_with_key(it => it.missing, true).keys()
  missing.filter(number => is_needed(db, number, place_id))
}

pub fn sweep_in(db: State, place_id: Str) -> (Text, Sweep)? {
  claim if result is some((id, sweep)) {
    db.sweeps.row(id) == sweep and sweep.end is none and sweep.place_id == place_id
  }

  claim every id: Text {
    if db.sweeps.row(id) is some(sweep) and sweep.end is none and sweep.place_id == place_id {
      result is not none
    }
  }

  db.sweeps.all_with_key(it => it.underway_in, place_id).to_list().first()
}

pub fn sweep_by(db: State, searcher_id: Str) -> (Text, Sweep)? {
  claim if result is some((id, sweep)) {
    db.sweeps.row(id) == sweep and sweep.end is none and sweep.searcher_id == searcher_id
  }

  claim every id: Text {
    if db.sweeps.row(id) is some(sweep) and sweep.end is none and sweep.searcher_id == searcher_id {
      result is not none
    }
  }

  db.sweeps.all_with_key(it => it.underway_by, searcher_id).to_list().first()
}

// When a sweep of this place was last finished.
pub fn last_swept(db: State, place_id: Str) -> Moment? {
  latest = db.sweeps.all_by(it => it.finished_in).under(place_id).reversed().limit(1).values()
  latest.first()?.end?.at
}
