// What's waiting for the clerk.
import server/backend { Staff, User }
import ../share/stage { Stage }
import ./access
import ./decisions { Standing }
import ./hunt { Hunt }
import ./hunts
import ./item { Owner }
import ./meaning
import ./roles
import ./state { State }
import ./suggestions
import ./summaries { FindSummary, ItemSummary, LikelyPlace, SweepSummary }

pub data DeskItem {
  item: ItemSummary,
  standing: Standing,
  owner: Owner?,
  places: List<LikelyPlace>,
  find: FindSummary?,
  has_suggestion: Bool,
}

pub data LatestSweep { sweep: SweepSummary, listed: Int, found: Int }

// `searching` counts the missing items that still have a place to try. A report can be both
// `suggested` and `exhausted`.
pub data Desk {
  suggested: List<ItemSummary>,
  exhausted: List<DeskItem>,
  found: List<DeskItem>,
  searching: Int,
  latest_sweeps: List<LatestSweep>,
}

const latest_count = 8

export query current(staff: Staff, db: State) -> Desk {
  claim succeeds and every number: Int {
    result.exhausted.any(it => it.item.number == number) == meaning.has_run_out(db, number)
  }

  claim succeeds and every number: Int {
    result.found.any(it => it.item.number == number) == meaning.awaits_owner(db, number)
  }

  claim succeeds and every number: Int {
    result.suggested.any(it => it.number == number) == meaning.has_suggestion(db, number)
  }

  claim succeeds and result.suggested.all_distinct(it => it.number)
  claim succeeds and result.exhausted.all_distinct(it => it.item.number)
  claim succeeds and result.found.all_distinct(it => it.item.number)

  open = hunts.open(db)
  exhausted = hunts.exhausted(db, open)
  suggested = suggestions.reports_with_any(db)
  latest = db.sweeps.all_by(it => it.ended).reversed().limit(latest_count).to_list()
  Desk {
    suggested: suggested.map(number => summaries.item(hunts.numbered(db, number))),
    exhausted: exhausted.map(hunt => desk_item(db, staff, hunt, suggested)),
    found: hunts.awaiting_owner(db).map(hunt => desk_item(db, staff, hunt, suggested)),
    searching: open.size - exhausted.size,
    latest_sweeps: latest.map(((id, sweep)) => LatestSweep {
      sweep: summaries.sweep(db, id, sweep),
      listed: sweep.list.size,
      found: db.items.count_by(it => it.found_on, id),
    }),
  }
}

fn desk_item(db: State, staff: Staff, hunt: Hunt, suggested: [Int]) -> DeskItem {
  DeskItem {
    item: summaries.item(hunt),
    standing: decisions.standing(db, hunt),
    owner: access.owner(db, User.of_staff(staff), hunt.number),
    places: summaries.likely_places(db, hunt),
    find: hunt.item.find().map(find => summaries.find(db, find)),
    has_suggestion: suggested.has(hunt.number),
  }
}

pub data Alert { number: Int, name: Text, stage: Stage, has_suggestion: Bool }

// One for each item on any of the desk's lists. Every screen asks, so an attendant gets an empty
// list and not a refusal.
export query alerts(user: User, db: State) -> List<Alert> {
  claim if roles.with_rank(user.role) is :attendant { succeeds and result.is_empty() }
  claim succeeds and every it in result {
    (it.stage is :exhausted and meaning.has_run_out(db, it.number))
      or (it.stage is :found and meaning.awaits_owner(db, it.number))
      or (it.has_suggestion and meaning.has_suggestion(db, it.number))
  }

  claim succeeds and every number: Int {
    if roles.with_rank(user.role) is not :attendant
        and (meaning.has_run_out(db, number)
          or meaning.awaits_owner(db, number)
          or meaning.has_suggestion(db, number)) {
      any it in result { it.number == number }
    }
  }

  claim succeeds and result.all_distinct(it => it.number)

  if not access.is_clerk(user) { return [] }

  suggested = suggestions.reports_with_any(db)
  waiting = (hunts.exhausted(db, hunts.open(db)) + hunts.awaiting_owner(db)).map(
    hunt => alert(hunt, suggested)
  )
  others = suggested.filter(number => not waiting.any(it => it.number == number))
  more = others.map(number => alert(hunts.numbered(db, number), suggested))

  // No report is counted twice, within either list or across them.
  prove waiting.all_distinct(it => it.number)
  prove more.all_distinct(it => it.number)
  prove every it in more { not waiting.any(other => other.number == it.number) }
  waiting + more
}

fn alert(hunt: Hunt, suggested: [Int]) -> Alert {
  Alert {
    number: hunt.number,
    name: hunt.item.report.name,
    stage: hunt.stage(),
    has_suggestion: suggested.has(hunt.number),
  }
}
