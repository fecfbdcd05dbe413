// The rules about saved data. They run after every change, whichever mutation made it, and if one
// is broken then nothing is saved. Each `proved require` has `stet prove` show that no mutation can
// break that rule.
//
// Each heading names the file that defines its rules, under the same names as here, and the file
// that breaks them on purpose. A test there quotes the rule's sentence. A change is refused by the
// first rule that it breaks, so a few of those tests depend on this order.
part of state

pub State is saved_state.Stored {
  keeps_members = true
  keeps_jobs = true
  staff_role = Role.clerk.rank()  // The lowest rank for an export that takes `Staff`.

  fn rules(before: State, after: State, edit tx: saved_state.Tx) {
    if after.repairs > before.repairs { return }

    // A new table won't compile until it's listed here.
    State {
      names: _,
      signers: _,
      inviters: _,
      places: _,
      items: _,
      owners: _,
      events: _,
      sweeps: _,
      handovers: _,
      things: _,
      thing_events: _,
      notes: _,
      rulings: _,
      repairs: _,
    } = after

    is_clerk = tx.role >= Role.clerk.rank()

    // Reports and finds: item_rules.stet and item_rules.tests

    reports_are_kept = tx.keeps_rule(
      "only a clerk writes a report, and none is deleted",
      item_rules.reports_are_kept(before, after, is_clerk),
    )
    proved require reports_are_kept

    closed_reports_only_reopen = tx.keeps_rule(
      "a closed report can only be put back as it was",
      item_rules.closed_reports_only_reopen(before, after),
    )
    proved require closed_reports_only_reopen

    last_seen_is_past = tx.keeps_rule(
      "nothing was last seen in the future",
      item_rules.last_seen_is_past(before, after, tx.now),
    )
    proved require last_seen_is_past

    finds_are_honest = tx.keeps_rule(
      "only a missing item is found, and in its finder's own name",
      item_rules.finds_are_honest(before, after, tx.user_id),
    )
    proved require finds_are_honest

    finds_name_own_sweep = tx.keeps_rule(
      "a find only belongs to its finder's sweep of that place",
      item_rules.finds_name_own_sweep(before, after),
    )
    proved require finds_name_own_sweep

    only_clerks_close_reports = tx.keeps_rule(
      "only a clerk closes or reopens a report",
      item_rules.only_clerks_close_reports(before, after, tx.user_id, is_clerk),
    )
    proved require only_clerks_close_reports

    handovers_settle_finds = tx.keeps_rule(
      "a find can't be undone once its sweep has been handed over",
      item_rules.handovers_settle_finds(before, after, is_clerk),
    )
    proved require handovers_settle_finds

    only_clerks_ask_for_looks = tx.keeps_rule(
      "only a clerk asks for another look",
      item_rules.only_clerks_ask_for_looks(before, after, tx.now, is_clerk),
    )
    proved require only_clerks_ask_for_looks

    interrupted_sweeps_dont_count = tx.keeps_rule(
      "a sweep never counts for an item that was taken off its list",
      item_rules.interrupted_sweeps_dont_count(before, after),
    )
    proved require interrupted_sweeps_dont_count

    wrong_finds_dont_count = tx.keeps_rule(
      "a sweep that found the wrong item doesn't count for it",
      item_rules.wrong_finds_dont_count(before, after, tx.now),
    )
    proved require wrong_finds_dont_count

    not_found_comes_last = tx.keeps_rule(
      "nothing is closed as not found while a likely place is untried",
      item_rules.not_found_comes_last(before, after),
    )
    proved require not_found_comes_last

    // Sweeps and handovers: sweep_rules.stet and sweep_rules.tests

    lists_start_complete = tx.keeps_rule(
      "whoever claims a place gets all of its open searches",
      sweep_rules.lists_start_complete(before, after, tx.user_id, tx.now),
    )
    proved require lists_start_complete

    sweeps_only_end_or_change_hands = tx.keeps_rule(
      "a sweep's list never changes, and it ends only once",
      sweep_rules.sweeps_only_end_or_change_hands(before, after, tx.now),
    )
    proved require sweeps_only_end_or_change_hands

    ends_are_allowed = tx.keeps_rule(
      "only its searcher finishes a sweep, and only a clerk takes one back",
      sweep_rules.ends_are_allowed(before, after, tx.user_id, is_clerk),
    )
    proved require ends_are_allowed

    handovers_are_allowed = tx.keeps_rule(
      "only its searcher hands a sweep over, and to someone else",
      sweep_rules.handovers_are_allowed(before, after, tx.user_id),
    )
    proved require handovers_are_allowed

    handovers_are_recorded = tx.keeps_rule(
      "each handover is recorded as it happened, and never changes",
      sweep_rules.handovers_are_recorded(before, after, tx.now),
    )
    proved require handovers_are_recorded

    // Places and names: name_rules.stet and name_rules.tests

    places_are_kept = tx.keeps_rule(
      "only a clerk changes places, and none is deleted",
      name_rules.places_are_kept(before, after, is_clerk),
    )
    proved require places_are_kept

    only_clerks_name_others = tx.keeps_rule(
      "only a clerk can set someone else's name",
      name_rules.only_clerks_name_others(before, after, tx.user_id, is_clerk),
    )
    proved require only_clerks_name_others

    signatures_are_real = tx.keeps_rule(
      "what's done is signed with the real names",
      name_rules.signatures_are_real(before, after),
    )
    proved require signatures_are_real

    signers_are_remembered = tx.keeps_rule(
      "a name that has signed something stays its signer's",
      name_rules.signers_are_remembered(before, after, tx.user_id),
    )
    proved require signers_are_remembered

    names_arent_shared = tx.keeps_rule(
      "nobody takes a name that someone else has, or has signed with",
      name_rules.names_arent_shared(before, after),
    )
    proved require names_arent_shared

    new_names_dont_mix = tx.keeps_rule(
      "no word in a new name mixes Latin letters with Greek or Cyrillic ones",
      name_rules.new_names_dont_mix(before, after),
    )
    proved require new_names_dont_mix

    // An item's history: history_rules.stet and history_rules.tests

    item_history_only_grows = tx.keeps_rule(
      "each change to an item is added to its history",
      history_rules.item_history_only_grows(before, after, tx.user_id),
    )
    proved require item_history_only_grows

    owners_are_recorded = tx.keeps_rule(
      "an owner is never erased, or changed without a line in the history",
      history_rules.owners_are_recorded(before, after),
    )
    proved require owners_are_recorded

    dropped_places_are_recorded = tx.keeps_rule(
      "no place leaves a report without the history saying so, and whether it had been tried",
      history_rules.dropped_places_are_recorded(before, after),
    )
    proved require dropped_places_are_recorded

    item_history_is_true = tx.keeps_rule(
      "an item's history says what was really done",
      history_rules.item_history_is_true(before, after, tx.now),
    )
    proved require item_history_is_true

    // Things and their histories: thing_rules.stet and thing_rules.tests

    things_are_kept = tx.keeps_rule(
      "only a clerk changes a thing, and none is deleted",
      thing_rules.things_are_kept(before, after, is_clerk),
    )
    proved require things_are_kept

    found_at_is_past = tx.keeps_rule(
      "nothing was found in the future",
      thing_rules.found_at_is_past(before, after, tx.now),
    )
    proved require found_at_is_past

    thing_history_only_grows = tx.keeps_rule(
      "each change to a thing is added to its history",
      thing_rules.thing_history_only_grows(before, after, tx.user_id),
    )
    proved require thing_history_only_grows

    thing_history_is_true = tx.keeps_rule(
      "a thing's history says what was really done",
      thing_rules.thing_history_is_true(before, after, tx.now),
    )
    proved require thing_history_is_true

    notes_are_fixed = tx.keeps_rule(
      "a note is only written as a thing is taken off, and never changes",
      thing_rules.notes_are_fixed(before, after),
    )
    proved require notes_are_fixed

    // Suggestions, rulings and matches: pair_rules.stet and pair_rules.tests

    rulings_are_recorded = tx.keeps_rule(
      "only a clerk rules a pair out, and both histories say so",
      pair_rules.rulings_are_recorded(before, after, is_clerk),
    )
    proved require rulings_are_recorded

    rulings_last_until_an_edit = tx.keeps_rule(
      "a pair stays ruled out just until its thing is edited or its search starts over",
      pair_rules.rulings_last_until_an_edit(before, after),
    )
    proved require rulings_last_until_an_edit

    suggestions_come_first = tx.keeps_rule(
      "nothing is closed as not found, or disposed of, while it has a suggestion",
      pair_rules.suggestions_come_first(before, after),
    )
    proved require suggestions_come_first

    hidden_suggestions_come_first = tx.keeps_rule(
      "nothing is disposed of that would be suggested if a find were turned down",
      pair_rules.hidden_suggestions_come_first(before, after),
    )
    proved require hidden_suggestions_come_first

    matches_are_from_the_shelf = tx.keeps_rule(
      "only a clerk matches a thing, and only from the shelf",
      pair_rules.matches_are_from_the_shelf(before, after, is_clerk),
    )
    proved require matches_are_from_the_shelf

    matched_things_stay = tx.keeps_rule(
      "a matched thing only leaves with its report, or back to the shelf and ruled out",
      pair_rules.matched_things_stay(before, after),
    )
    proved require matched_things_stay

    matches_are_recorded = tx.keeps_rule(
      "what's done to a report and its thing is in both histories",
      pair_rules.matches_are_recorded(before, after),
    )
    proved require matches_are_recorded
  }

  // These hold for all the rows, so a new release also tests them before it starts.
  fn invariants(before: State, after: State, edit checks: saved_state.Checks) {
    // Reports and finds: item_rules.stet and item_rules.tests

    likely_places_are_real = checks.keeps_rule(
      "each likely place is one of the resort's",
      item_rules.likely_places_are_real(before, after),
    )
    proved require likely_places_are_real

    // Sweeps and handovers: sweep_rules.stet and sweep_rules.tests

    one_searcher_per_place = checks.keeps_rule(
      "each place has one searcher at a time",
      sweep_rules.one_searcher_per_place(before, after),
    )
    proved require one_searcher_per_place

    one_place_per_searcher = checks.keeps_rule(
      "each searcher has one place at a time",
      sweep_rules.one_place_per_searcher(before, after),
    )
    proved require one_place_per_searcher

    // Things and their histories: thing_rules.stet and thing_rules.tests

    found_places_are_real = checks.keeps_rule(
      "each thing was found in one of the resort's places",
      thing_rules.found_places_are_real(before, after),
    )
    proved require found_places_are_real

    // Suggestions, rulings and matches: pair_rules.stet and pair_rules.tests

    matches_agree = checks.keeps_rule(
      "a thing is matched to one report at most, and a report to one thing",
      pair_rules.matches_agree(before, after),
    )
    proved require matches_agree
  }
}
