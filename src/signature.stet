// Who did something, and where, as people read it.

// The names that a person and a place had when something was done. Either can be renamed later, and
// that mustn't change what the record says. `place` is blank if it wasn't done in one place.
pub data Signature { person: Text, place: Text = "" }
