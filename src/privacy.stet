// Proves that what an attendant reads doesn't depend on whose an item or a thing is. Nothing calls
// this code.
import extra/data_table { Query }
import server/backend { User }
import ./access
import ./board
import ./desk
import ./handovers
import ./item { Owner }
import ./items
import ./place { Note }
import ./register
import ./roles
import ./shelf
import ./state { State }
import ./sweep_lists

type Outcome<T, E> = replied(T) | refused(E)

fn outcome<T: Owned, E: Owned>(db: State, ask: fn(State) -> T fails E) -> Outcome<T, E> {
  :replied(ask(db) catch refusal { return :refused(refusal) })
}

// Who is asking, any item that might have had any other owner, and any line of a thing's history
// that might have had any other note.
pub data Trial { user: User, number: Int, other_owner: Owner, line: (Int, Int), other_note: Note }

// Whether the other owner and note make no difference to an attendant's reply, or to their refusal.
fn hides_owner<T: Owned, E: Owned>(
  edit db: State,
  trial: Trial,
  ask: fn(State) -> T fails E,
) -> ProofOnly<Bool> fails nothing {
  if roles.with_rank(trial.user.role) is not :attendant { return proof_only(true) }
  before = outcome(db, ask)
  db.owners.put(trial.number, access.for_clerks(trial.other_owner))
  db.notes.put(trial.line, access.note_for_clerks(trial.other_note))
  after = outcome(db, ask)
  proof_only(identical(before, after))
}

// There's one of these for each query about items or things that an attendant may call.
pub fn for_board(edit db: State, trial: Trial) -> ProofOnly<Bool> fails nothing {
  claim result

  hides_owner(edit db, trial, state => board.current(trial.user, state))
}

pub fn for_alerts(edit db: State, trial: Trial) -> ProofOnly<Bool> fails nothing {
  claim result

  hides_owner(edit db, trial, state => desk.alerts(trial.user, state))
}

pub fn for_item_page(edit db: State, trial: Trial, number: Int) -> ProofOnly<Bool> fails nothing {
  claim result

  hides_owner(edit db, trial, state => items.one(trial.user, state, number))
}

pub fn for_register(edit db: State, trial: Trial, query: Query) -> ProofOnly<Bool> fails nothing {
  claim result

  hides_owner(edit db, trial, state => register.page(trial.user, state, query))
}

pub fn for_sweep_page(edit db: State, trial: Trial, id: Text) -> ProofOnly<Bool> fails nothing {
  claim result

  hides_owner(edit db, trial, state => sweep_lists.one(trial.user, state, id))
}

pub fn for_handover_notice(edit db: State, trial: Trial) -> ProofOnly<Bool> fails nothing {
  claim result

  hides_owner(edit db, trial, state => handovers.to_me(trial.user, state))
}

pub fn for_shelf(edit db: State, trial: Trial, query: Query) -> ProofOnly<Bool> fails nothing {
  claim result

  hides_owner(edit db, trial, state => shelf.page(trial.user, state, query))
}

pub fn for_thing_page(edit db: State, trial: Trial, tag: Int) -> ProofOnly<Bool> fails nothing {
  claim result

  hides_owner(edit db, trial, state => shelf.one(trial.user, state, tag))
}

pub fn for_shelf_places(edit db: State, trial: Trial) -> ProofOnly<Bool> fails nothing {
  claim result

  hides_owner(edit db, trial, state => shelf.places(trial.user, state))
}
