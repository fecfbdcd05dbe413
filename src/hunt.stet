// Works out where an item has been looked for. Nothing here is saved: it all follows from the item
// and the sweeps, so a corrected report can't leave a place marked as tried by mistake.
import ../share/stage { Stage }
import ./item { Item, Status }

// A sweep that had an item on its list, and is finished or else still under way. Most queries hold
// the visits of every missing item at once, so nothing that can be long belongs here, such as the
// sweep's list or its note.
pub data Visit { place_id: Text, started_at: Moment, is_finished: Bool }

// An item, and its visits by the ids of their sweeps.
pub data Hunt { number: Int, item: Item, visits: Map<Text, Visit> }

// Whether this visit counts for the item, or will if it's finished.
fn Hunt.is_covered_by(self, id: Str, visit: Visit) -> Bool {
  not @item.set_aside.has(id) and visit.started_at >= @item.report.last_seen
}

pub fn Hunt.counts(self, id: Str) -> Bool {
  @visits.get(id) is some(visit) and visit.is_finished and @is_covered_by(id, visit)
}

// Whether this sweep's searcher should be looking for the item now.
pub fn Hunt.is_on_list(self, id: Str) -> Bool {
  // Finding an item takes it off every list, and no list gains an item.
  claim if result { @item.status is :missing and @visits.has(id) }

  // Nothing else takes it off, unless the sweep is set aside for it.
  claim if @item.status is :missing and @visits.get(id)?.is_finished == false {
    result or @item.set_aside.has(id)
  }

  @item.is_missing() and @visits.get(id)?.is_finished == false and not @item.set_aside.has(id)
}

pub fn Hunt.has_tried(self, place_id: Str) -> Bool {
  claim result == any id, visit in @visits {
    visit.place_id == place_id
      and visit.is_finished
      and visit.started_at >= @item.report.last_seen
      and not @item.set_aside.has(id)
  }

  @visits.any((id, visit) => {
    visit.place_id == place_id and visit.is_finished and @is_covered_by(id, visit)
  })
}

// Whether the place has been tried, leaving out a sweep that found the item. Its searcher stopped
// looking, so it won't count if the item is ever missing again.
pub fn Hunt.has_tried_in_vain(self, place_id: Str) -> Bool {
  claim if @item.status is :missing { result == @has_tried(place_id) }
  claim result == any id, visit in @visits {
    visit.place_id == place_id
      and visit.is_finished
      and visit.started_at >= @item.report.last_seen
      and not @item.set_aside.has(id)
      and @item.find()?.sweep_id != id
  }

  finders_sweep = @item.find()?.sweep_id
  @visits.any((id, visit) => visit.place_id == place_id and finders_sweep != id and @counts(id))
}

// Whether the item has an open search in this place.
pub fn Hunt.needs(self, place_id: Str) -> Bool {
  claim result
    == (@item.status is :missing
      and @item.report.place_ids.has(place_id)
      and not @has_tried(place_id))

  @item.is_missing() and @item.report.place_ids.has(place_id) and not @has_tried(place_id)
}

// Whether the item is still missing after every likely place has been tried.
pub fn Hunt.is_exhausted(self) -> Bool {
  claim result
    == (@item.status is :missing and every place in @item.report.place_ids { @has_tried(place) })

  // A guest is never told that we've looked everywhere when nobody has looked at all.
  claim if result {
    any _, visit in @visits { visit.is_finished }
  }

  // A missing item is never forgotten: either the clerk is told, or some place is still asked for.
  claim if @item.status is :missing and not result {
    any place in @item.report.place_ids { @needs(place) }
  }

  @item.is_missing() and @item.report.place_ids.all(place => @has_tried(place))
}

// Whether someone is in this place now, on a sweep that will count for the item.
pub fn Hunt.is_being_searched(self, place_id: Str) -> Bool {
  @visits.any((id, visit) => {
    visit.place_id == place_id and not visit.is_finished and @is_covered_by(id, visit)
  })
}

// Whether the item needs a sweep of this place that nobody has begun.
pub fn Hunt.awaits_sweep_of(self, place_id: Str) -> Bool {
  @needs(place_id) and not @is_being_searched(place_id)
}

pub fn Hunt.stage(self) -> Stage {
  claim (result is :exhausted) == @is_exhausted()

  match @item.status {
    :missing => if @is_exhausted() { :exhausted } else { :searching }
    :found(_) => :found
    :returned(_) => :returned
    :uncollected(_) => :uncollected
    :not_found => :not_found
    :withdrawn => :withdrawn
  }
}

// The item once its search has stopped. It drops off the lists that people are holding, so their
// sweeps mustn't count if it's ever missing again. A finder's own sweep is left for them to undo.
pub fn Hunt.called_off(self, status: Status) -> Item {
  claim identical(result, Item { ..@item, status, set_aside: result.set_aside })
  claim every id: Text {
    result.set_aside.has(id)
      == (@item.set_aside.has(id)
        or (@visits.get(id)?.is_finished == false and result.find()?.sweep_id != id))
  }

  var item = Item { ..@item, status }
  finders_sweep = item.find()?.sweep_id
  for id, visit in @visits {
    if not visit.is_finished and finders_sweep != id { item.set_sweep_aside(id) }
  }

  item
}

// The item with its sweeps so far set aside, in one place or else in all of them.
pub fn Hunt.starting_over(self, place_id: Text?) -> Item {
  claim identical(result, Item { ..@item, set_aside: result.set_aside })
  claim every id: Text {
    result.set_aside.has(id)
      == (@item.set_aside.has(id)
        or (@visits.get(id) is some(visit) and (place_id is none or place_id == visit.place_id)))
  }

  // Wherever another look was asked for, there will be one, and no other place loses its search.
  claim every place: Text {
    (Hunt { ..self, item: result }).has_tried(place)
      == (@has_tried(place) and place_id is some(asked) and asked != place)
  }

  var item = @item
  for id, visit in @visits {
    if place_id is none or place_id == visit.place_id { item.set_sweep_aside(id) }
  }

  item
}
