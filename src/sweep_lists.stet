// A sweep's list, as its searcher and everyone else see it.
import server/backend { User }
import ./access
import ./hunt { Hunt }
import ./hunts
import ./meaning
import ./state { State }
import ./summaries { HandoverSummary, ItemSummary, SweepSummary }
import ./sweep { Sweep }

// What has become of an item on the list.
pub type Mark =
  | to_find
  | found_here(spot: Text, may_undo: Bool)
  | taken_off(reason: Text)  // only while the sweep is under way
  | not_there                // only once it has ended, like the next
  | not_counted

pub data Line { item: ItemSummary, mark: Mark }

// `later` counts the searches in this place that still need a sweep of their own.
pub data SweepPage {
  sweep: SweepSummary,
  handover: HandoverSummary?,
  tips: Text,
  lines: List<Line>,
  later: Int,
  is_mine: Bool,
  may_take_back: Bool,
  may_sweep_again: Bool,
}

// The id of the caller's own sweep, while it's under way.
export query mine(user: User, db: State) -> Text? { hunts.sweep_by(db, user.id)?.0 }

export query one(user: User, db: State, id: Text) -> SweepPage {
  claim if succeeds {
    every number: Int {
      result.lines.any(it => it.item.number == number and it.mark is :to_find)
        == meaning.is_on_list(db, number, id)
    }
  }

  sweep = access.sweep(db, id)
  lucky_finds =
    db.items.all_with_key(it => it.found_on, id).keys().filter(it => not sweep.list.has(it))
  lines = (sweep.list + lucky_finds).map(number => line_for(db, user, number, id, sweep))
  later = hunts.open(db).count(hunt => hunt.awaits_sweep_of(sweep.place_id))
  both_are_free = hunts.sweep_in(db, sweep.place_id) is none and hunts.sweep_by(db, user.id) is none
  is_mine = sweep.searcher_id == user.id
  SweepPage {
    sweep: summaries.sweep(db, id, sweep),
    handover: summaries.latest_handover(db, id, sweep),
    tips: access.place(db, sweep.place_id).details.tips,
    lines: lines.sorted_by(line => not line.item.is_urgent),
    later,
    is_mine,
    may_take_back: sweep.is_underway() and not is_mine and access.is_clerk(user),
    may_sweep_again: is_mine and later > 0 and both_are_free,
  }
}

fn line_for(db: State, user: User, number: Int, id: Str, sweep: Sweep) -> Line {
  claim if succeeds { result.item.number == number }
  claim if succeeds and db.sweeps.row(id) == sweep {
    (result.mark is :to_find) == meaning.is_on_list(db, number, id)
  }

  hunt = access.hunt(db, number)
  Line { item: summaries.item(hunt), mark: mark(db, user, hunt, id, sweep) }
}

fn mark(db: State, user: User, hunt: Hunt, id: Str, sweep: Sweep) -> Mark {
  claim (result is :to_find) == hunt.is_on_list(id)
  claim if result is :not_there { hunt.counts(id) }

  if hunt.is_on_list(id) { return :to_find }
  if hunt.item.find() is some(find) and find.sweep_id == id {
    return :found_here(find.spot, access.may_undo_find(db, user.id, hunt.item))
  }

  if sweep.is_underway() { return :taken_off(reason_taken_off(db, hunt, id)) }
  if hunt.counts(id) { :not_there } else { :not_counted }
}

fn reason_taken_off(db: State, hunt: Hunt, sweep_id: Str) -> Text {
  match hunt.item.status {
    :found(find) | :returned(find) | :uncollected(find) =>
      "Found in {summaries.place(db, find.place_id).name}"
    :not_found | :withdrawn => "The report was closed"
    :missing if db.events.count_by(it => it.undone_late, (hunt.number, sweep_id)) > 0 =>
      "The find was undone after more than two minutes, so it needs another sweep"
    :missing => "It will be on a later list"
  }
}
