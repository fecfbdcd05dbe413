// The rules about saved data. They run after every change, whichever mutation made it, and if one
// is broken then nothing is saved. Each `proved require` has `stet prove` show that no mutation can
// break that rule.
part of state

pub State is saved_state.Stored {
  keeps_members = true
  keeps_jobs = true
  staff_role = Role.clerk.rank()  // The lowest rank for an export that takes `Staff`.

  fn rules(before: State, after: State, edit tx: saved_state.Tx) {
    // A new table won't compile until it's listed here.
    State { names, places, items, owners, sweeps } = after
    is_clerk = tx.role >= Role.clerk.rank()

    only_own_name = names.all_changes(before.names, (member_id, _, _) => member_id == tx.user_id)
    tx.guard_rule("only a clerk can set someone else's name", only_own_name or is_clerk)

    places_are_kept =
      places.all_changes(before.places, (_, _, place) => is_clerk and place is not none)
    kept_places = tx.keeps_rule("only a clerk changes places, and none is deleted", places_are_kept)
    proved require kept_places

    reports_are_kept = items.all_changes(before.items, (_, old_item, new_item) => {
      new_item is some(item) and (is_clerk or old_item?.report == item.report)
    }) and owners.all_changes(before.owners, (_, _, _) => is_clerk)

    kept_reports =
      tx.keeps_rule("only a clerk writes a report, and none is deleted", reports_are_kept)
    proved require kept_reports

    seen_in_past =
      items.all_new_values(before.items, item => item.report.last_seen, at => at <= tx.now)
    kept_past = tx.keeps_rule("nothing was last seen in the future", seen_in_past)
    proved require kept_past

    finds_are_honest = items.all_changes(before.items, (_, old_item, new_item) => {
      find = new_item?.find() else return true
      old_item?.find() == find or (old_item?.status == :missing and find.finder_id == tx.user_id)
    })

    kept_finds =
      tx.keeps_rule("only a missing item is found, and in its finder's own name", finds_are_honest)
    proved require kept_finds

    only_finds_or_undoes = items.all_changes(before.items, (_, old_item, new_item) => {
      match (old_item?.status, new_item?.status) {
        (some(:missing), some(:found(_))) => true
        (some(:found(find)), some(:missing)) => find.finder_id == tx.user_id
        (old_status, new_status) => old_status == new_status
      }
    })

    kept_closing =
      tx.keeps_rule("only a clerk closes or reopens a report", is_clerk or only_finds_or_undoes)
    proved require kept_closing

    gaps_are_remembered = items.all_changes(before.items, (number, old_item, new_item) => {
      (some(was), some(item)) = (old_item, new_item) else return true
      if not was.set_aside.all(id => item.set_aside.has(id)) { return false }
      if not was.is_missing() or item.is_missing() { return true }
      hunts.of(before, number, was).sweeps.all((id, sweep) => {
        not sweep.is_underway() or item.set_aside.has(id) or item.find()?.sweep_id == id
      })
    })

    kept_gaps = tx.keeps_rule(
      "a sweep never counts for an item that was taken off its list",
      gaps_are_remembered,
    )
    proved require kept_gaps

    starts_are_honest = sweeps.all_changes(before.sweeps, (_, old_sweep, new_sweep) => {
      if old_sweep is not none { return true }
      new_sweep is some(sweep)
        and sweep.is_underway()
        and sweep.searcher_id == tx.user_id
        and sweep.started_at == tx.now
        and sweep.list == hunts.list_for(before, sweep.place_id)
    })

    kept_starts =
      tx.keeps_rule("whoever claims a place gets all of its open searches", starts_are_honest)
    proved require kept_starts

    only_ends_are_added = sweeps.all_changes(before.sweeps, (_, old_sweep, new_sweep) => {
      was = old_sweep else return true
      was.is_underway() and new_sweep is some(sweep) and sweep == Sweep { ..was, end: sweep.end }
    })

    kept_lists =
      tx.keeps_rule("a sweep's list never changes, and it ends only once", only_ends_are_added)
    proved require kept_lists

    ends_are_allowed = sweeps.all_new_values(
      before.sweeps,
      sweep => (sweep.end?.outcome, sweep.searcher_id),
      ((outcome, searcher_id)) => match outcome {
        none => true
        some(:finished) | some(:left) => searcher_id == tx.user_id
        some(:taken_back) => is_clerk
      },
    )
    kept_ends = tx.keeps_rule(
      "only its searcher finishes a sweep, and only a clerk takes one back",
      ends_are_allowed,
    )
    proved require kept_ends
  }

  // These hold for all the rows, so a new release also tests them before it starts.
  fn invariants(before: State, after: State, edit checks: saved_state.Checks) {
    State { sweeps, .. } = after

    one_in_each_place = sweeps.all_changes(before.sweeps, (_, _, new_sweep) => {
      sweep = new_sweep else return true
      not sweep.is_underway() or sweeps.count_by(it => it.underway_in, sweep.place_id) <= 1
    })

    kept_one_searcher =
      checks.keeps_rule("each place has one searcher at a time", one_in_each_place)
    proved require kept_one_searcher

    one_for_each_searcher = sweeps.all_changes(before.sweeps, (_, _, new_sweep) => {
      sweep = new_sweep else return true
      not sweep.is_underway() or sweeps.count_by(it => it.underway_by, sweep.searcher_id) <= 1
    })

    kept_one_place =
      checks.keeps_rule("each searcher has one place at a time", one_for_each_searcher)
    proved require kept_one_place
  }
}
