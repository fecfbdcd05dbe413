import ./names
import ./sweep { Handover, Party }
import ./thing { ThingEvent }

test "a name that was reserved before look-alikes counted is reserved again, just once" {
  var db = State()
  db.names.insert("vera", "Vera")
  db.signers.insert("вера", "vera")
  signature = Signature { person: "Вера" }
  db.events.insert((1, 0), Event {
    what: :reported,
    user_id: "vera",
    at: Moment.epoch(),
    signature,
  })

  expect not is_up_to_date(db)

  sign_events(edit db)
  expect is_up_to_date(db) and db.events.get((1, 0))?.signature == signature
  expect names.is_free_for(db, "vera", "Вера") and not names.is_free_for(db, "ann", "Вера")
}

test "so is one that has only been used to log a thing" {
  var db = State()
  db.thing_events.insert((1, 0), ThingEvent {
    what: :logged("pool", none),
    user_id: "vera",
    at: Moment.epoch(),
    signature: Signature { person: "Вера" },
  })

  expect not is_up_to_date(db)

  reserve_shelf_names(edit db)
  expect is_up_to_date(db) and not names.is_free_for(db, "ann", "Вера")
}

test "and one that has only given a sweep, or taken one" {
  vera = Party { id: "vera", signature: Signature { person: "Вера" } }
  bo = Party { id: "bo", signature: Signature { person: "Bo" } }
  (giver, taker) = each((vera, bo), (bo, vera))
  var db = State()
  db.signers.insert("bo", "bo")
  db.handovers.insert(("spa", 1), Handover { giver, taker, at: Moment.epoch(), note: "" })
  expect not is_up_to_date(db)

  reserve_handover_names(edit db)
  expect is_up_to_date(db) and not names.is_free_for(db, "ann", "Вера")
}
