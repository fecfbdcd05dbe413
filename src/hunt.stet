// Works out where an item has been looked for. Nothing here is saved: it all follows from the item
// and the sweeps, so a corrected report can't leave a place marked as tried by mistake.
import ../share/stage { Stage }
import ./item { Item, Status }
import ./sweep { Sweep }

// An item, and the sweeps that have had it on their lists, by id.
pub data Hunt { number: Int, item: Item, sweeps: Map<Text, Sweep> }

// Whether this sweep counts for the item, or will if it's finished.
pub fn Hunt.is_covered_by(self, id: Str, sweep: Sweep) -> Bool {
  @was_listed(id, sweep) and sweep.started_at >= @item.report.last_seen
}

pub fn Hunt.counts(self, id: Str, sweep: Sweep) -> Bool {
  sweep.is_finished() and @is_covered_by(id, sweep)
}

// Whether this sweep's searcher should be looking for the item now.
pub fn Hunt.is_on_list(self, id: Str, sweep: Sweep) -> Bool {
  // Finding an item takes it off every list, and no list gains an item.
  claim if result { @item.status is :missing and sweep.list.has(@number) }

  // Nothing else takes it off, unless the sweep is set aside for it.
  claim if @item.status is :missing and sweep.end is none and sweep.list.has(@number) {
    result or @item.set_aside.has(id)
  }

  @item.is_missing() and sweep.is_underway() and @was_listed(id, sweep)
}

fn Hunt.was_listed(self, id: Str, sweep: Sweep) -> Bool {
  sweep.list.has(@number) and not @item.set_aside.has(id)
}

pub fn Hunt.has_tried(self, place_id: Str) -> Bool {
  claim result == any id, sweep in @sweeps {
    sweep.place_id == place_id
      and sweep.end?.outcome == :finished
      and sweep.list.has(@number)
      and sweep.started_at >= @item.report.last_seen
      and not @item.set_aside.has(id)
  }

  @sweeps.any((id, sweep) => sweep.place_id == place_id and @counts(id, sweep))
}

// Whether the item has an open search in this place.
pub fn Hunt.needs(self, place_id: Str) -> Bool {
  claim result
    == (@item.status is :missing
      and @item.report.place_ids.has(place_id)
      and not @has_tried(place_id))

  @item.is_missing() and @item.report.place_ids.has(place_id) and not @has_tried(place_id)
}

// Whether the item is still missing after every likely place has been tried.
pub fn Hunt.is_exhausted(self) -> Bool {
  claim result
    == (@item.status is :missing and every place in @item.report.place_ids { @has_tried(place) })

  // A guest is never told that we've looked everywhere when nobody has looked at all.
  claim if result {
    any _, sweep in @sweeps { sweep.end is not none and sweep.list.has(@number) }
  }

  // A missing item is never forgotten: either the clerk is told, or some place is still asked for.
  claim if @item.status is :missing and not result {
    any place in @item.report.place_ids { @needs(place) }
  }

  @item.is_missing() and @item.report.place_ids.all(place => @has_tried(place))
}

// Whether someone is in this place now, on a sweep that will count for the item.
pub fn Hunt.is_being_searched(self, place_id: Str) -> Bool {
  @sweeps.any((id, sweep) => {
    sweep.place_id == place_id and sweep.is_underway() and @is_covered_by(id, sweep)
  })
}

// Whether the item needs a sweep of this place that nobody has begun.
pub fn Hunt.awaits_sweep_of(self, place_id: Str) -> Bool {
  @needs(place_id) and not @is_being_searched(place_id)
}

pub fn Hunt.stage(self) -> Stage {
  claim (result is :exhausted) == @is_exhausted()

  match @item.status {
    :missing => if @is_exhausted() { :exhausted } else { :searching }
    :found(_) => :found
    :returned(_) => :returned
    :uncollected(_) => :uncollected
    :not_found => :not_found
    :withdrawn => :withdrawn
  }
}

// The item once its search has stopped. It drops off the lists that people are holding, so their
// sweeps mustn't count if it's ever missing again. A finder's own sweep is left for them to undo.
pub fn Hunt.called_off(self, status: Status) -> Item {
  claim identical(result, Item { ..@item, status, set_aside: result.set_aside })
  claim every id: Text {
    result.set_aside.has(id)
      == (@item.set_aside.has(id)
        or (@sweeps.get(id) is some(sweep) and sweep.end is none and result.find()?.sweep_id != id))
  }

  var item = Item { ..@item, status }
  finders_sweep = item.find()?.sweep_id
  for id, sweep in @sweeps {
    if sweep.is_underway() and finders_sweep != id { item.set_sweep_aside(id) }
  }

  item
}

// The item with its sweeps so far set aside, in one place or else in all of them.
pub fn Hunt.starting_over(self, place_id: Text?) -> Item {
  claim identical(result, Item { ..@item, set_aside: result.set_aside })
  claim every id: Text {
    result.set_aside.has(id)
      == (@item.set_aside.has(id)
        or (@sweeps.get(id) is some(sweep) and (place_id is none or place_id == sweep.place_id)))
  }

  // Wherever another look was asked for, there will be one, and no other place loses its search.
  claim every place: Text {
    (Hunt { ..self, item: result }).has_tried(place)
      == (@has_tried(place) and place_id is some(asked) and asked != place)
  }

  var item = @item
  for id, sweep in @sweeps {
    if place_id is none or place_id == sweep.place_id { item.set_sweep_aside(id) }
  }

  item
}
