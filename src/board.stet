// The board that everyone works from: where to sweep next, and who is searching where.
import server/backend { User }
import ./hunt { Hunt }
import ./hunts
import ./meaning
import ./name_keys { sort_key }
import ./ranking { Prospect }
import ./state { State }
import ./summaries { ItemSummary, PlaceSummary, SweepSummary }

// `preview` has the first few of the place's `searches`. `last_hopes` counts the items for which
// it's the only place left to try.
pub data RankedPlace {
  place: PlaceSummary,
  searches: Int,
  last_hopes: Int,
  last_swept: Moment?,
  preview: List<ItemSummary>,
}

// `to_find` counts what's on the searcher's list, and `later` the place's searches that the sweep
// won't count for.
pub data Underway { sweep: SweepSummary, is_mine: Bool, to_find: Int, later: Int }

// Each place is in one of these lists, unless it's retired and has nothing to look for.
pub data Board { ranked: List<RankedPlace>, underway: List<Underway>, clear: List<PlaceSummary> }

const preview_size = 6

export query current(user: User, db: State) -> Board {
  claim succeeds and every it in result.ranked {
    meaning.is_free(db, it.place.id)
      and 0 < it.searches == meaning.open_searches(db, it.place.id).size
  }

  claim succeeds and every i in 1..result.ranked.size {
    result.ranked[i - 1].searches >= result.ranked[i].searches
  }

  claim succeeds and result.ranked.all_distinct(it => it.place.id)

  // No search is stranded in a free place that the board leaves out, or shows as clear.
  claim succeeds and every id: Text, number: Int {
    if meaning.is_free(db, id) and meaning.has_open_search(db, number, id) {
      result.ranked.any(it => it.place.id == id) and not result.clear.any(it => it.id == id)
    }
  }

  open = hunts.open(db)
  free_ids = free_places(db)
  prove every id in free_ids {
    open.count(hunt => hunt.needs(id)) == meaning.open_searches(db, id).size
  } by {
    hunts.counts_rightly(db, open, id)
  }

  // The ranking asks the hunts, and they give the answers that the saved rows do.
  prove every hunt in open {
    every id: Text {
      hunt.needs(id) == meaning.has_open_search(db, hunt.number, id)
    }
  } by {
    hunts.answers_rightly(db, hunt)
  }

  prospects = ranking.rank(free_ids, open)
  clear_ids = free_ids.filter(id => {
    db.places.get(id)?.is_retired == false and not prospects.any(it => it.place_id == id)
  })

  Board {
    ranked: prospects.map(prospect => ranked_place(db, prospect, open)),
    underway: underway(db, user.id, open),
    clear: clear_ids.map(id => summaries.place(db, id)),
  }
}

// In order of name.
fn free_places(db: State) -> List<Text> {
  claim every id: Text { result.has(id) == meaning.is_free(db, id) }
  claim result.all_distinct(id => id)

  free_ids = db.places.all().keys().filter(id => hunts.sweep_in(db, id) is none)
  free_ids.sorted_by(id => sort_key(summaries.place(db, id).name))
}

fn ranked_place(db: State, prospect: Prospect, open: [Hunt]) -> RankedPlace {
  needy = open.filter(hunt => hunt.needs(prospect.place_id))
  var preview = needy.map(summaries.item).sorted_by(item => not item.is_urgent)
  preview.truncate(preview_size)
  RankedPlace {
    place: summaries.place(db, prospect.place_id),
    searches: prospect.numbers.size,
    last_hopes: needy.count(hunt => hunt.item.report.place_ids.count(id => hunt.needs(id)) == 1),
    last_swept: hunts.last_swept(db, prospect.place_id),
    preview,
  }
}

// The sweep that its searcher has held longest comes first.
fn underway(db: State, user_id: Str, open: [Hunt]) -> List<Underway> {
  rows = db.sweeps.all_by(it => it.underway_in).to_list().map(((id, sweep)) => Underway {
    sweep: summaries.sweep(db, id, sweep),
    is_mine: sweep.searcher_id == user_id,
    to_find: open.count(hunt => hunt.is_on_list(id)),
    later: open.count(hunt => hunt.awaits_sweep_of(sweep.place_id)),
  })

  rows.sorted_by(it => it.sweep.held_since)
}
