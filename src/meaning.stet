// What the words in NOTES.md mean, in terms of the saved rows alone. The queries' claims are stated
// in these, so don't call a Hunt or an index from here, or one slip would change both.
import ./item { Item }
import ./state { State }
import ./thing { Thing }
import ./words

pub spec fn is_missing(db: State, number: Int) -> Bool { db.items.row(number)?.status == :missing }

// Whether this place has a sweep that counts for the item.
pub spec fn is_tried(db: State, number: Int, item: Item, place_id: Str) -> Bool {
  any id: Text {
    db.sweeps.row(id) is some(sweep)
      and sweep.place_id == place_id
      and sweep.end?.outcome == :finished
      and sweep.list.has(number)
      and sweep.started_at >= item.report.last_seen
      and not item.set_aside.has(id)
  }
}

pub spec fn has_open_search(db: State, number: Int, place_id: Str) -> Bool {
  db.items.row(number) is some(item)
    and item.status is :missing
    and item.report.place_ids.has(place_id)
    and not is_tried(db, number, item, place_id)
}

// Whether the item is still missing after every likely place has been tried.
pub spec fn has_run_out(db: State, number: Int) -> Bool {
  db.items.row(number) is some(item)
    and item.status is :missing
    and every place_id in item.report.place_ids { is_tried(db, number, item, place_id) }
}

pub spec fn awaits_owner(db: State, number: Int) -> Bool {
  db.items.row(number) is some(item) and item.status is :found(_)
}

// The items that have an open search in this place, oldest first.
pub spec fn open_searches(db: State, place_id: Str) -> [Int] {
  db.items.entries().map(row => row.0).filter(number => has_open_search(db, number, place_id))
}

// Whether this is one of the resort's places, and nobody is searching it.
pub spec fn is_free(db: State, place_id: Str) -> Bool {
  db.places.row(place_id) is not none and every id: Text {
    if db.sweeps.row(id) is some(sweep) and sweep.end is none { sweep.place_id != place_id }
  }
}

// Whether this sweep's searcher should be looking for the item now.
pub spec fn is_on_list(db: State, number: Int, sweep_id: Str) -> Bool {
  db.sweeps.row(sweep_id) is some(sweep)
    and db.items.row(number) is some(item)
    and sweep.end is none
    and sweep.list.has(number)
    and item.status is :missing
    and not item.set_aside.has(sweep_id)
}

// Whether the report was closed as not found at most 30 days before this time, or at any time
// after.
pub spec fn was_given_up_lately(db: State, number: Int, found_at: Moment) -> Bool {
  any position: Int {
    db.events.row((number, position)) is some(event)
      and event.what == :closed(:not_found)
      and found_at <= event.at + 24h * 30
  }
}

spec fn at_least_two(a: Bool, b: Bool, c: Bool) -> Bool { (a and b) or (a and c) or (b and c) }

// Whether the thing was found in time, and has enough signs of being the item.
spec fn fits(item: Item, thing: Thing) -> Bool {
  thing.details.found_at >= item.report.last_seen - 24h
    and at_least_two(
      thing.details.kind == item.report.kind,
      words.of(item.report.name).any(word => words.of(thing.details.name).has(word)),
      item.report.place_ids.has(thing.details.place_id),
    )
}

// Whether this thing is suggested for this report.
pub spec fn is_suggested(db: State, number: Int, tag: Int) -> Bool {
  opaque

  db.items.row(number) is some(item)
    and db.things.row(tag) is some(thing)
    and thing.status is :on_shelf
    and db.rulings.row((number, tag)) is none
    and (item.status is :missing
      or (item.status is :not_found and was_given_up_lately(db, number, thing.details.found_at)))
    and fits(item, thing)
}

// Whether this thing would be suggested for this report, but for a find or a match that's waiting
// at the desk.
pub spec fn is_hidden_by_find(db: State, number: Int, tag: Int) -> Bool {
  opaque

  db.items.row(number) is some(item)
    and db.things.row(tag) is some(thing)
    and thing.status is :on_shelf
    and db.rulings.row((number, tag)) is none
    and item.status is :found(_)
    and fits(item, thing)
}

pub spec fn has_suggestion(db: State, number: Int) -> Bool {
  any tag: Int { is_suggested(db, number, tag) }
}
