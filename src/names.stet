// People's names. They tell each other apart by these, so no two people may go by the same one.
import calls
import ../share/direction { is_direction_mark }
import ./look_alikes { mixed_word_refusal, mixes_alphabets }
import ./name_keys { same_person_key, same_spelling_key }
import ./state { State, UserName }

// Whether nobody else has this name, or has ever done anything under it. Of two who already shared
// it, each can keep their own spelling.
pub fn is_free_for(db: State, user_id: Str, name: Str) -> Bool {
  (key, spelling, own) = (same_person_key(name), same_spelling_key(name), db.names.get(user_id))
  if own is some(it) and same_spelling_key(it) == spelling { return true }

  has_it = own is some(it) and same_person_key(it) == key
  db.names.count_by(it => it.alike, key) == Int(has_it)
    and (db.signers.get(spelling) == user_id
      or db.signers.all_with_key(it => it.alike, key).values().all(id => id == user_id))
}

// Gives someone a name, or refuses the call.
pub fn set(edit db: State, user_id: Str, name: UserName) {
  if same_person_key(name).is_empty() { fail calls.invalid("A name needs a letter or a digit.") }

  // These can make letters show in another order, so they could spell anyone's name.
  if name.chars.any(is_direction_mark) { fail calls.invalid("A name can't be written backward.") }

  if not is_free_for(db, user_id, name) {
    fail calls.invalid("Someone else goes by that name, or used to. Add an initial or a surname.")
  }

  // A mixed name from an earlier release can be kept.
  if db.names.get(user_id) == name { return }
  if mixes_alphabets(name) { fail calls.invalid(mixed_word_refusal) }
  db.names.put(user_id, name)
}

// For a manager whom the server adds as it starts, when nobody is there to choose another name.
pub fn set_for_new_manager(edit db: State, user_id: Str) {
  var name: UserName = "Manager", number = 1
  while not is_free_for(db, user_id, name) {
    number += 1
    name = "Manager {number}"
  }

  set(edit db, user_id, name) catch _ { panic("that name is free, and in plain letters") }
}
