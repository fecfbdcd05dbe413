// Breaks each rule in name_rules.stet on purpose.
import ./item { Event, Find }
import ./place { Place }
import ./rule_samples {
  broken_by_handed_sweep, broken_by_handover, broken_rule, event_by, found_by, hand_over, hat,
  party, place_called, sample_state, save, set_status, sweep_of,
}
import ./signature { Signature }
import ./state { UserName }
import ./sweep { Sweep }

test "only a clerk changes places, and none is deleted" {
  rule = "only a clerk changes places, and none is deleted"
  expect broken_rule("cleo", db => db.places.put("gym", place_called("Gym"))) is none
  expect broken_rule("ann", db => db.places.put(each("gym", "spa"), place_called("Gym"))) == rule
  expect broken_rule("cleo", db => db.places.remove("spa")) == rule
}

test "only a clerk can set someone else's name" {
  expect broken_rule(each("ann", "cleo"), db => db.names.put("ann", "Ann")) is none
  expect broken_rule("bo", db => db.names.put("ann", "Ann"))
    == "only a clerk can set someone else's name"
}

test "what's done is signed with the real names" {
  rule = "what's done is signed with the real names"
  signature: Signature? =
    each(none, Signature { person: "ann", place: "spa" }, Signature { person: "bo", place: "pool" })
  sweep = Sweep { ..sweep_of("spa", "bo"), signature }
  expect broken_rule("bo", db => db.sweeps.put("new", sweep)) == rule
  :found(find) = found_by("bo") else panic("that's a find")
  expect broken_rule("bo", db => set_status(edit db, :found(Find { ..find, signature }))) == rule
  event = Event { ..event_by("bo"), what: :found(find), signature }
  expect broken_rule("bo", db => db.events.put((1, 2), event)) == rule
}

test "a name that has signed something stays its signer's" {
  rule = "a name that has signed something stays its signer's"
  expect broken_rule("cleo", db => db.signers.remove("bo")) == rule
  expect broken_rule("ann", db => db.signers.put(each("bo", "di"), "ann")) == rule

  var renamed = sample_state()
  renamed.names.put("bo", "di")
  sweep = Sweep { ..sweep_of("spa", "bo"), signature: Signature { person: "di", place: "spa" } }
  expect broken_rule(
    "bo",
    from: copy renamed,
    adds_history: false,
    db => db.sweeps.put("new", sweep),
  ) == rule
  event = Event { ..event_by("bo"), signature: Signature { person: "di" } }
  expect broken_rule("bo", from: renamed, adds_history: false, db => db.events.put((1, 1), event))
    == rule
}

test "a handover has the real names, and reserves just those" {
  unreal = "what's done is signed with the real names"
  expect broken_by_handed_sweep(it => { it.signature = party("ann").signature }) == unreal
  expect broken_by_handover(it => { it.giver.signature.place = "spa" }) == unreal
  expect broken_by_handover(it => { it.taker.signature.person = "cleo" }) == unreal

  rule = "a name that has signed something stays its signer's"
  name = each("ann", "bo", "cleo")
  var sample = sample_state()
  sample.signers.remove(name)
  without = broken_rule("ann", from: copy sample, db => hand_over(edit db))
  reserving = broken_rule("ann", from: sample, db => {
    hand_over(edit db)
    db.signers.put(name, name)
  })

  expect (without, reserving)
    == if name == "cleo" { (none, some(rule)) } else { (some(rule), none) }
}

test "whoever logs a thing keeps the name that they did it under" {
  var unsigned = sample_state()
  unsigned.signers.remove("bo")
  expect broken_rule(
    "bo",
    from: unsigned,
    db => save(edit db, "bo", 1, hat(), :logged("pool", none)),
  ) == "a name that has signed something stays its signer's"
}

test "nobody takes a name that someone else has, or has signed with" {
  rule = "nobody takes a name that someone else has, or has signed with"
  var sample = sample_state()
  sample.names.put("bo", "Robert")
  expect broken_rule("bo", from: copy sample, db => db.names.put("bo", "Bo")) is none
  taken: UserName = each("Bo", "ROBERT")
  expect broken_rule(each("ann", "cleo"), from: sample, db => db.names.put("ann", taken)) == rule
}

test "nor the same name with another kind of i" {
  rule = "nobody takes a name that someone else has, or has signed with"
  var sample = sample_state()
  sample.names.put("bo", "Ali")
  sample.signers.put("işık", "bo")
  taken = each("ALİ", "IŞIK")
  expect broken_rule("bo", from: copy sample, db => db.names.put("bo", taken)) is none
  expect broken_rule("ann", from: sample, db => db.names.put("ann", taken)) == rule
}

test "no word in a new name mixes Latin letters with Greek or Cyrillic ones" {
  rule = "no word in a new name mixes Latin letters with Greek or Cyrillic ones"
  court = place_called("\u{3f9}ourt")
  expect broken_rule("ann", db => db.names.put("ann", "\u{3f9}leo")) == rule
  expect broken_rule("cleo", db => db.places.put(each("spa", "new"), court)) == rule

  var sample = sample_state()
  sample.places.put("spa", court)
  retired = Place { ..court, is_retired: true }
  expect broken_rule("cleo", from: sample, db => db.places.put("spa", retired)) is none
}
