// What the words in NOTES.md mean, in terms of the saved rows alone. The queries' claims are stated
// in these, so don't call a Hunt or an index from here, or one slip would change both.
import ./item { Item }
import ./state { State }

pub spec fn is_missing(db: State, number: Int) -> Bool { db.items.row(number)?.status == :missing }

// Whether this place has a sweep that counts for the item.
pub spec fn is_tried(db: State, number: Int, item: Item, place_id: Str) -> Bool {
  any id: Text {
    db.sweeps.row(id) is some(sweep)
      and sweep.place_id == place_id
      and sweep.end?.outcome == :finished
      and sweep.list.has(number)
      and sweep.started_at >= item.report.last_seen
      and not item.set_aside.has(id)
  }
}

pub spec fn has_open_search(db: State, number: Int, place_id: Str) -> Bool {
  db.items.row(number) is some(item)
    and item.status is :missing
    and item.report.place_ids.has(place_id)
    and not is_tried(db, number, item, place_id)
}

// Whether the item is still missing after every likely place has been tried.
pub spec fn has_run_out(db: State, number: Int) -> Bool {
  db.items.row(number) is some(item)
    and item.status is :missing
    and every place_id in item.report.place_ids { is_tried(db, number, item, place_id) }
}

pub spec fn awaits_owner(db: State, number: Int) -> Bool {
  db.items.row(number) is some(item) and item.status is :found(_)
}

// The items that have an open search in this place, oldest first.
pub spec fn open_searches(db: State, place_id: Str) -> [Int] {
  db.items.entries().map(row => row.0).filter(number => has_open_search(db, number, place_id))
}

// Whether this is one of the resort's places, and nobody is searching it.
pub spec fn is_free(db: State, place_id: Str) -> Bool {
  db.places.row(place_id) is not none and every id: Text {
    if db.sweeps.row(id) is some(sweep) and sweep.end is none { sweep.place_id != place_id }
  }
}

// Whether this sweep's searcher should be looking for the item now.
pub spec fn is_on_list(db: State, number: Int, sweep_id: Str) -> Bool {
  db.sweeps.row(sweep_id) is some(sweep)
    and db.items.row(number) is some(item)
    and sweep.end is none
    and sweep.list.has(number)
    and item.status is :missing
    and not item.set_aside.has(sweep_id)
}
