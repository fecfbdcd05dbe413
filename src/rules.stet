// The rules about saved data. They run after every change, whichever mutation made it, and if one
// is broken then nothing is saved. Each `proved require` has `stet prove` show that no mutation can
// break that rule.
part of state

pub State is saved_state.Stored {
  keeps_members = true
  keeps_jobs = true
  staff_role = Role.clerk.rank()  // The lowest rank for an export that takes `Staff`.

  fn rules(before: State, after: State, edit tx: saved_state.Tx) {
    // A new table won't compile until it's listed here.
    State { names, places, items, owners } = after
    is_clerk = tx.role >= Role.clerk.rank()

    only_own_name = names.all_changes(before.names, (member_id, _, _) => member_id == tx.user_id)
    tx.guard_rule("only a clerk can set someone else's name", only_own_name or is_clerk)

    places_are_kept =
      places.all_changes(before.places, (_, _, place) => is_clerk and place is not none)
    kept_places = tx.keeps_rule("only a clerk changes places, and none is deleted", places_are_kept)
    proved require kept_places

    reports_are_kept = items.all_changes(before.items, (_, old_item, new_item) => {
      new_item is some(item) and (is_clerk or old_item?.report == item.report)
    }) and owners.all_changes(before.owners, (_, _, _) => is_clerk)

    kept_reports =
      tx.keeps_rule("only a clerk writes a report, and none is deleted", reports_are_kept)
    proved require kept_reports

    seen_in_past =
      items.all_new_values(before.items, item => item.report.last_seen, at => at <= tx.now)
    kept_past = tx.keeps_rule("nothing was last seen in the future", seen_in_past)
    proved require kept_past
  }
}
