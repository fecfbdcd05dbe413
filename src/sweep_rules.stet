// How a change may treat sweeps. rules.stet names each of these, and runs it after every change.
import ./hunts
import ./state { State }
import ./sweep { Sweep }

pub fn lists_start_complete(before: State, after: State, user_id: Str, now: Moment) -> Bool {
  after.sweeps.all_changes(before.sweeps, (_, old_sweep, new_sweep) => {
    if old_sweep is not none { return true }
    new_sweep is some(sweep)
      and sweep.is_underway()
      and sweep.searcher_id == user_id
      and sweep.started_at == now
      and sweep.handovers == 0
      and sweep.list == hunts.list_for(before, sweep.place_id)
  })
}

pub fn sweeps_only_end_or_change_hands(before: State, after: State, now: Moment) -> Bool {
  after.sweeps.all_changes(before.sweeps, (_, old_sweep, new_sweep) => {
    was = old_sweep else return true
    sweep = new_sweep else return false
    was.is_underway()
      and if sweep.end is some(end) {
        sweep == Sweep { ..was, end } and end.at == now
      } else {
        sweep == Sweep {
          ..was,
          searcher_id: sweep.searcher_id,
          signature: sweep.signature,
          handovers: sweep.handovers,
        }
      }
  })
}

pub fn handovers_are_allowed(before: State, after: State, user_id: Str) -> Bool {
  after.sweeps.all_changes(before.sweeps, (_, old_sweep, new_sweep) => {
    (some(was), some(sweep)) = (old_sweep, new_sweep) else return true
    not sweep.is_underway() or (was.searcher_id == user_id and sweep.searcher_id != user_id)
  })
}

// A sweep changes hands just when its next handover is saved, which says who had it and who has it.
pub fn handovers_are_recorded(before: State, after: State, now: Moment) -> Bool {
  none_is_left_out = after.sweeps.all_changes(before.sweeps, (id, old_sweep, new_sweep) => {
    (some(_), some(sweep)) = (old_sweep, new_sweep) else return true
    key = (copy id, sweep.handovers)
    not sweep.is_underway() or (after.handovers.has(key) and not before.handovers.has(key))
  })

  none_is_left_out and after.handovers.all_changes(before.handovers, ((id, number), was, row) => {
    (none, some(handover)) = (was, row) else return false
    (some(given), some(taken)) = (before.sweeps.get(id), after.sweeps.get(id)) else return false
    number == given.handovers + 1
      and number == taken.handovers
      and handover.giver.id == given.searcher_id
      and handover.taker.id == taken.searcher_id
      and handover.at == now
  })
}

pub fn ends_are_allowed(before: State, after: State, user_id: Str, is_clerk: Bool) -> Bool {
  after.sweeps.all_new_values(
    before.sweeps,
    sweep => (sweep.end?.outcome, sweep.searcher_id),
    ((outcome, searcher_id)) => match outcome {
      none => true
      some(:finished) | some(:left) => searcher_id == user_id
      some(:taken_back) => is_clerk
    },
  )
}

pub fn one_searcher_per_place(before: State, after: State) -> Bool {
  after.sweeps.all_new_values(
    before.sweeps,
    sweep => (sweep.is_underway(), sweep.place_id),
    ((is_underway, id)) => not is_underway or after.sweeps.count_by(it => it.underway_in, id) <= 1,
  )
}

pub fn one_place_per_searcher(before: State, after: State) -> Bool {
  after.sweeps.all_new_values(
    before.sweeps,
    sweep => (sweep.is_underway(), sweep.searcher_id),
    ((is_underway, id)) => not is_underway or after.sweeps.count_by(it => it.underway_by, id) <= 1,
  )
}
