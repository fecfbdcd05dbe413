// The board that everyone works from: where to sweep next, and who is searching where.
import server/backend { User }
import ./hunt { Hunt }
import ./hunts
import ./ranking { Prospect }
import ./state { State }
import ./summaries { ItemSummary, PlaceSummary, SweepSummary }

// `preview` has the first few of the place's `searches`. `last_hopes` counts the items for which
// it's the only place left to try.
pub data RankedPlace {
  place: PlaceSummary,
  searches: Int,
  last_hopes: Int,
  last_swept: Moment?,
  preview: List<ItemSummary>,
}

// `to_find` counts what's on the searcher's list, and `later` the place's searches that the sweep
// won't count for.
pub data Underway { sweep: SweepSummary, is_mine: Bool, to_find: Int, later: Int }

// Each place is in one of these lists, unless it's retired and has nothing to look for.
pub data Board { ranked: List<RankedPlace>, underway: List<Underway>, clear: List<PlaceSummary> }

const preview_size = 6

export query current(user: User, db: State) -> Board {
  open = hunts.open(db)
  free_ids = db.places.all_by(it => it.name).keys().filter(id => hunts.sweep_in(db, id) is none)
  prospects = ranking.rank(free_ids, open)
  clear_ids = free_ids.filter(id => {
    db.places.get(id)?.is_retired == false and not prospects.any(it => it.place_id == id)
  })

  Board {
    ranked: prospects.map(prospect => ranked_place(db, prospect, open)),
    underway: underway(db, user.id, open),
    clear: clear_ids.map(id => summaries.place(db, id)),
  }
}

fn ranked_place(db: State, prospect: Prospect, open: [Hunt]) -> RankedPlace {
  needy = open.filter(hunt => hunt.needs(prospect.place_id))
  var preview = needy.map(summaries.item).sorted_by(item => not item.is_urgent)
  preview.truncate(preview_size)
  RankedPlace {
    place: summaries.place(db, prospect.place_id),
    searches: prospect.numbers.size,
    last_hopes: needy.count(hunt => hunt.item.report.place_ids.count(id => hunt.needs(id)) == 1),
    last_swept: hunts.last_swept(db, prospect.place_id),
    preview,
  }
}

// The sweep that has gone on longest comes first.
fn underway(db: State, user_id: Str, open: [Hunt]) -> List<Underway> {
  sweeps =
    db.sweeps.all_by(it => it.underway_in).to_list().sorted_by(((_, sweep)) => sweep.started_at)
  sweeps.map(((id, sweep)) => Underway {
    sweep: summaries.sweep(db, id, sweep),
    is_mine: sweep.searcher_id == user_id,
    to_find: open.count(hunt => hunt.is_on_list(id, sweep)),
    later: open.count(hunt => hunt.awaits_sweep_of(sweep.place_id)),
  })
}
