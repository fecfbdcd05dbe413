// How a change may treat sweeps. rules.stet names each of these, and runs it after every change.
import ./hunts
import ./state { State }
import ./sweep { Sweep }

pub fn starts_are_honest(before: State, after: State, user_id: Str, now: Moment) -> Bool {
  after.sweeps.all_changes(before.sweeps, (_, old_sweep, new_sweep) => {
    if old_sweep is not none { return true }
    new_sweep is some(sweep)
      and sweep.is_underway()
      and sweep.searcher_id == user_id
      and sweep.started_at == now
      and sweep.list == hunts.list_for(before, sweep.place_id)
  })
}

pub fn only_ends_are_added(before: State, after: State, now: Moment) -> Bool {
  after.sweeps.all_changes(before.sweeps, (_, old_sweep, new_sweep) => {
    was = old_sweep else return true
    was.is_underway()
      and new_sweep is some(sweep)
      and sweep == Sweep { ..was, end: sweep.end }
      and sweep.end?.at == now
  })
}

pub fn ends_are_allowed(before: State, after: State, user_id: Str, is_clerk: Bool) -> Bool {
  after.sweeps.all_new_values(
    before.sweeps,
    sweep => (sweep.end?.outcome, sweep.searcher_id),
    ((outcome, searcher_id)) => match outcome {
      none => true
      some(:finished) | some(:left) => searcher_id == user_id
      some(:taken_back) => is_clerk
    },
  )
}

pub fn one_in_each_place(before: State, after: State) -> Bool {
  after.sweeps.all_new_values(
    before.sweeps,
    sweep => (sweep.is_underway(), sweep.place_id),
    ((is_underway, id)) => not is_underway or after.sweeps.count_by(it => it.underway_in, id) <= 1,
  )
}

pub fn one_for_each_searcher(before: State, after: State) -> Bool {
  after.sweeps.all_new_values(
    before.sweeps,
    sweep => (sweep.is_underway(), sweep.searcher_id),
    ((is_underway, id)) => not is_underway or after.sweeps.count_by(it => it.underway_by, id) <= 1,
  )
}
