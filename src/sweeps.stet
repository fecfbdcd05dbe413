// Claiming a place, and ending the sweep of it.
import calls
import server/backend { Staff, Tx }
import ./access
import ./hunts
import ./place { Note }
import ./signatures
import ./state { State }
import ./sweep { End, Outcome, Sweep }

// Claims a place, and returns the sweep's id. Its list is fixed here, and never grows.
export mutation start(edit db: State, edit tx: Tx, place_id: Text) -> Text {
  name = access.place(db, place_id).details.name
  check_both_are_free(db, tx.user_id, place_id)
  list = hunts.list_for(db, place_id)
  if list.is_empty() {
    fail calls.invalid("There's nothing left to look for in {name}.")
  }

  id = tx.new_id()
  signature = signatures.sign(edit db, tx.user_id, place_id)
  sweep = Sweep { place_id, searcher_id: tx.user_id, started_at: tx.now, list, signature }
  db.sweeps.insert(id, sweep)
  id
}

fn check_both_are_free(db: State, searcher_id: Str, place_id: Str) {
  if hunts.sweep_by(db, searcher_id) is some((_, own)) {
    name = access.place(db, own.place_id).details.name
    fail calls.invalid("You're already searching {name}. Finish or leave that sweep first.")
  }

  if hunts.sweep_in(db, place_id) is some((_, other)) {
    name = access.place(db, place_id).details.name
    fail calls.invalid("{signatures.on_sweep(db, other).person} is already searching {name}.")
  }
}

export mutation finish(edit db: State, edit tx: Tx, id: Text, note: Note) {
  end(edit db, id, access.own_sweep(db, tx.user_id, id), End {
    outcome: :finished,
    at: tx.now,
    note,
  })
}

// Frees the place without counting the sweep, as when its searcher is called away.
export mutation leave(edit db: State, edit tx: Tx, id: Text, note: Note = "") {
  end(edit db, id, access.own_sweep(db, tx.user_id, id), End { outcome: :left, at: tx.now, note })
}

// The same, for a clerk whose searcher has gone home and forgotten.
export mutation take_back(_: Staff, edit db: State, edit tx: Tx, id: Text) {
  end(edit db, id, access.sweep(db, id), End { outcome: :taken_back, at: tx.now })
}

// Takes back whichever place this person holds.
pub fn take_back_from(edit db: State, searcher_id: Str, now: Moment) {
  (id, sweep) = hunts.sweep_by(db, searcher_id) else return
  end(edit db, id, sweep, End { outcome: :taken_back, at: now })
}

fn end(edit db: State, id: Str, sweep: Sweep, take ending: End) {
  check_is_underway(sweep)
  db.sweeps.put(id, Sweep { ..sweep, end: ending })
}

pub fn check_is_underway(sweep: Sweep) {
  if sweep.end is some(earlier) { fail calls.invalid(already_ended(earlier.outcome)) }
}

table already_ended(outcome: Outcome) -> Str {
  :finished   => "That sweep has already been finished."
  :left       => "That sweep has already been left unfinished."
  :taken_back => "A clerk has taken that place back, so the sweep can't count."
}
