// Who may see and do what. Everyone who has been invited shares one board, so most rows are open to
// them all. What's only for clerks is in an export that takes `Staff`.
import calls
import server/backend { User }
import server/members { Member }
import server/private_rows { Private }
import ./hunt { Hunt }
import ./hunts
import ./item { Item, Owner, SavedOwner }
import ./place { Note, Place }
import ./roles { Role }
import ./state { State }
import ./sweep { Sweep }
import ./thing { SavedNote, Thing }

pub fn is_clerk(user: User) -> Bool { user.role >= Role.clerk.rank() }

pub fn is_manager(user: User) -> Bool { user.role >= Role.manager.rank() }

pub fn place(db: State, id: Str) -> Place {
  db.places.get(id) else fail calls.not_found("There's no such place.")
}

pub fn item(db: State, number: Int) -> Item {
  db.items.get(number) else fail calls.not_found("There's no item with that number.")
}

pub fn hunt(db: State, number: Int) -> Hunt { hunts.of(db, number, item(db, number)) }

pub fn thing(db: State, tag: Int) -> Thing {
  db.things.get(tag) else fail calls.not_found("There's no thing with that tag.")
}

pub fn sweep(db: State, id: Str) -> Sweep {
  db.sweeps.get(id) else fail calls.not_found("There's no such sweep.")
}

// Not even a clerk can vouch for a search that someone else made.
pub fn own_sweep(db: State, user_id: Str, id: Str) -> Sweep {
  saved = sweep(db, id)
  if saved.searcher_id != user_id { fail calls.forbidden("That isn't your sweep.") }
  saved
}

// Whether this user may hand a sweep to that member.
pub fn is_colleague(user_id: Str, member: Member) -> Bool {
  member.id != user_id and not member.invited and not member.disabled
}

// A handover settles the finds so far, even if the sweep comes back to their finder.
pub fn may_undo_find(db: State, user_id: Str, found: Item) -> Bool {
  :found(find) = found.status else return false
  sweep_id = find.sweep_id else return false
  own = db.sweeps.get(sweep_id) else return false
  find.finder_id == user_id and own.is_underway() and own.handovers == find.handovers
}

// Guests' details belong to the desk as a whole, and not to the clerk who took them down.
const desk = "desk"

pub fn for_clerks(take details: Owner) -> Private<SavedOwner> {
  Private(desk, SavedOwner { owner: details })
}

// The only way to see whose an item is. Only signing in makes a User, so no code can pass for a
// clerk.
pub fn owner(db: State, user: User, number: Int) -> Owner? {
  claim if roles.with_rank(user.role) is :attendant { result is none }

  if not is_clerk(user) { return none }
  stored = try db.owners.get(number)
  stored.read(private_rows.read_as(desk))?.owner
}

pub fn note_for_clerks(take text: Note) -> Private<SavedNote> { Private(desk, SavedNote { text }) }

// The only way to see the notes in a thing's history. They're by the positions of their lines.
pub fn notes(db: State, user: User, tag: Int) -> Map<Int, Text> {
  claim if roles.with_rank(user.role) is :attendant { identical(result, Map<Int, Text>()) }

  var found = Map<Int, Text>()
  if not is_clerk(user) { return found }
  for (key, stored) in db.notes.all().under(tag).to_list() {
    if stored.read(private_rows.read_as(desk)) is some(note) { found[key.1] = note.text }
  }

  found
}
