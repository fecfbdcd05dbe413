// The rules about saved data. They run after every change, whichever mutation made it, and if one
// is broken then nothing is saved. Each `proved require` has `stet prove` show that no mutation can
// break that rule. The longer tests are in the files whose names end in _rules.
part of state

pub State is saved_state.Stored {
  keeps_members = true
  keeps_jobs = true
  staff_role = Role.clerk.rank()  // The lowest rank for an export that takes `Staff`.

  fn rules(before: State, after: State, edit tx: saved_state.Tx) {
    if after.repairs > before.repairs { return }

    // A new table won't compile until it's listed here.
    State {
      names,
      signers: _,
      inviters: _,
      places,
      items: _,
      owners: _,
      events: _,
      sweeps: _,
      handovers: _,
      things: _,
      thing_events: _,
      notes: _,
      rulings: _,
      repairs: _,
    } = after

    is_clerk = tx.role >= Role.clerk.rank()

    only_own_name = names.all_changes(before.names, (member_id, _, _) => member_id == tx.user_id)
    kept_own_name =
      tx.keeps_rule("only a clerk can set someone else's name", only_own_name or is_clerk)
    proved require kept_own_name

    places_are_kept =
      places.all_changes(before.places, (_, _, place) => is_clerk and place is not none)
    kept_places = tx.keeps_rule("only a clerk changes places, and none is deleted", places_are_kept)
    proved require kept_places

    kept_reports = tx.keeps_rule(
      "only a clerk writes a report, and none is deleted",
      item_rules.reports_are_kept(before, after, is_clerk),
    )
    proved require kept_reports

    kept_closed = tx.keeps_rule(
      "a closed report can only be put back as it was",
      item_rules.closed_reports_only_reopen(before, after),
    )
    proved require kept_closed

    kept_past = tx.keeps_rule(
      "nothing was last seen in the future",
      item_rules.were_seen_by(before, after, tx.now),
    )
    proved require kept_past

    kept_finds = tx.keeps_rule(
      "only a missing item is found, and in its finder's own name",
      item_rules.finds_are_honest(before, after, tx.user_id),
    )
    proved require kept_finds

    kept_find_sweeps = tx.keeps_rule(
      "a find only belongs to its finder's sweep of that place",
      item_rules.finds_name_own_sweep(before, after),
    )
    proved require kept_find_sweeps

    kept_closing = tx.keeps_rule(
      "only a clerk closes or reopens a report",
      is_clerk or item_rules.only_finds_or_undoes(before, after, tx.user_id),
    )
    proved require kept_closing

    kept_looks = tx.keeps_rule(
      "only a clerk asks for another look",
      is_clerk or item_rules.asks_for_no_other_look(before, after, tx.now),
    )
    proved require kept_looks

    kept_gaps = tx.keeps_rule(
      "a sweep never counts for an item that was taken off its list",
      item_rules.gaps_are_remembered(before, after),
    )
    proved require kept_gaps

    kept_wrong_finds = tx.keeps_rule(
      "a sweep that found the wrong item doesn't count for it",
      item_rules.wrong_finds_dont_count(before, after, tx.now),
    )
    proved require kept_wrong_finds

    kept_giving_up = tx.keeps_rule(
      "nothing is closed as not found while a likely place is untried",
      item_rules.gives_up_last(before, after),
    )
    proved require kept_giving_up

    kept_history = tx.keeps_rule(
      "each change to an item is added to its history",
      history_rules.only_grows(before, after, tx.user_id),
    )
    proved require kept_history

    kept_owners = tx.keeps_rule(
      "an owner is never erased, or changed without a line in the history",
      history_rules.owners_are_recorded(before, after),
    )
    proved require kept_owners

    kept_drops = tx.keeps_rule(
      "no place leaves a report without the history saying so, and whether it had been tried",
      history_rules.dropped_places_are_recorded(before, after),
    )
    proved require kept_drops

    kept_starts = tx.keeps_rule(
      "whoever claims a place gets all of its open searches",
      sweep_rules.starts_are_honest(before, after, tx.user_id, tx.now),
    )
    proved require kept_starts

    kept_lists = tx.keeps_rule(
      "a sweep's list never changes, and it ends only once",
      sweep_rules.only_end_or_change_hands(before, after, tx.now),
    )
    proved require kept_lists

    kept_ends = tx.keeps_rule(
      "only its searcher finishes a sweep, and only a clerk takes one back",
      sweep_rules.ends_are_allowed(before, after, tx.user_id, is_clerk),
    )
    proved require kept_ends

    kept_handovers = tx.keeps_rule(
      "only its searcher hands a sweep over, and to someone else",
      sweep_rules.handovers_are_allowed(before, after, tx.user_id),
    )
    proved require kept_handovers

    kept_holders = tx.keeps_rule(
      "each handover is recorded as it happened, and never changes",
      sweep_rules.handovers_are_recorded(before, after, tx.now),
    )
    proved require kept_holders

    kept_settled_finds = tx.keeps_rule(
      "a find can't be undone once its sweep has been handed over",
      item_rules.handovers_settle_finds(before, after, is_clerk),
    )
    proved require kept_settled_finds

    kept_signatures = tx.keeps_rule(
      "what's done is signed with the real names",
      name_rules.signatures_are_real(before, after),
    )
    proved require kept_signatures

    kept_signers = tx.keeps_rule(
      "a name that has signed something stays its signer's",
      name_rules.signers_are_remembered(before, after, tx.user_id),
    )
    proved require kept_signers

    kept_names = tx.keeps_rule(
      "nobody takes a name that someone else has, or has signed with",
      name_rules.names_arent_shared(before, after),
    )
    proved require kept_names

    kept_alphabets = tx.keeps_rule(
      "no word in a new name mixes Latin letters with Greek or Cyrillic ones",
      name_rules.new_names_dont_mix(before, after),
    )
    proved require kept_alphabets

    kept_truth = tx.keeps_rule(
      "an item's history says what was really done",
      history_rules.is_true(before, after, tx.now),
    )
    proved require kept_truth

    kept_things = tx.keeps_rule(
      "only a clerk changes a thing, and none is deleted",
      thing_rules.things_are_kept(before, after, is_clerk),
    )
    proved require kept_things

    kept_found_times = tx.keeps_rule(
      "nothing was found in the future",
      thing_rules.were_found_by(before, after, tx.now),
    )
    proved require kept_found_times

    kept_thing_history = tx.keeps_rule(
      "each change to a thing is added to its history",
      thing_rules.history_only_grows(before, after, tx.user_id),
    )
    proved require kept_thing_history

    kept_thing_truth = tx.keeps_rule(
      "a thing's history says what was really done",
      thing_rules.history_is_true(before, after, tx.now),
    )
    proved require kept_thing_truth

    kept_notes = tx.keeps_rule(
      "a note is only written as a thing is taken off, and never changes",
      thing_rules.notes_are_fixed(before, after),
    )
    proved require kept_notes

    kept_rulings = tx.keeps_rule(
      "only a clerk rules a pair out, and both histories say so",
      pair_rules.rulings_are_recorded(before, after, is_clerk),
    )
    proved require kept_rulings

    kept_ruled_out = tx.keeps_rule(
      "a pair stays ruled out just until its thing is edited or its search starts over",
      pair_rules.rulings_last_until_an_edit(before, after),
    )
    proved require kept_ruled_out

    kept_suggestions = tx.keeps_rule(
      "nothing is closed as not found, or disposed of, while it has a suggestion",
      pair_rules.suggestions_come_first(before, after),
    )
    proved require kept_suggestions

    kept_held_things = tx.keeps_rule(
      "nothing is disposed of that would be suggested if a find were turned down",
      pair_rules.held_things_are_kept(before, after),
    )
    proved require kept_held_things

    kept_matching = tx.keeps_rule(
      "only a clerk matches a thing, and only from the shelf",
      pair_rules.matches_are_from_the_shelf(before, after, is_clerk),
    )
    proved require kept_matching

    kept_matched = tx.keeps_rule(
      "a matched thing only leaves with its report, or back to the shelf and ruled out",
      pair_rules.matched_things_stay(before, after),
    )
    proved require kept_matched

    kept_match_history = tx.keeps_rule(
      "what's done to a report and its thing is in both histories",
      pair_rules.matches_are_recorded(before, after),
    )
    proved require kept_match_history
  }

  // These hold for all the rows, so a new release also tests them before it starts.
  fn invariants(before: State, after: State, edit checks: saved_state.Checks) {
    kept_one_searcher = checks.keeps_rule(
      "each place has one searcher at a time",
      sweep_rules.one_in_each_place(before, after),
    )
    proved require kept_one_searcher

    kept_one_place = checks.keeps_rule(
      "each searcher has one place at a time",
      sweep_rules.one_for_each_searcher(before, after),
    )
    proved require kept_one_place

    kept_real_places = checks.keeps_rule(
      "each likely place is one of the resort's",
      item_rules.places_are_real(before, after),
    )
    proved require kept_real_places

    kept_found_places = checks.keeps_rule(
      "each thing was found in one of the resort's places",
      thing_rules.places_are_real(before, after),
    )
    proved require kept_found_places

    kept_one_match = checks.keeps_rule(
      "a thing is matched to one report at most, and a report to one thing",
      pair_rules.matches_agree(before, after),
    )
    proved require kept_one_match
  }
}
