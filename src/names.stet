// People's names. They tell each other apart by these, so no two people may go by the same one.
import calls
import ../share/direction { is_direction_mark }
import ./signature { person_key }
import ./state { State, UserName }

// Whether nobody else has this name, or has ever done anything under it.
pub fn is_free_for(db: State, user_id: Str, name: Str) -> Bool {
  key = person_key(name)
  is_own = db.names.get(user_id) is some(own) and person_key(own) == key
  is_own
    or (db.names.count_by(it => it.alike, key) == 0
      and (db.signers.get(key) else user_id) == user_id)
}

// Gives someone a name, or refuses the call.
pub fn set(edit db: State, user_id: Str, name: UserName) {
  if person_key(name).is_empty() { fail calls.invalid("A name needs a letter or a digit.") }

  // These can make letters show in another order, so they could spell anyone's name.
  if name.chars.any(is_direction_mark) { fail calls.invalid("A name can't be written backward.") }

  if not is_free_for(db, user_id, name) {
    fail calls.invalid("Someone else goes by that name, or used to. Add an initial or a surname.")
  }

  db.names.put(user_id, name)
}

// For a manager whom the server adds as it starts, when nobody is there to choose another name.
pub fn set_for_new_manager(edit db: State, user_id: Str) {
  var name: UserName = "Manager", number = 1
  while not is_free_for(db, user_id, name) {
    number += 1
    name = "Manager {number}"
  }

  db.names.put(user_id, name)
}
