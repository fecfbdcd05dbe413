// Matching a thing on the shelf to a report. From then on, decisions.stet decides for them both.
import calls { Seen }
import server/backend { Staff, Tx }
import ./decisions { Standing }
import ./history
import ./item { Find, Item }
import ./signatures
import ./state { State }
import ./thing { MatchStep, Ruling, Thing }
import ./thing_history
import ./things { ThingStanding }

// The thing needn't be suggested, since the clerk can see what the rule can't.
export mutation make(
  _: Staff,
  edit db: State,
  edit tx: Tx,
  seen_report: Seen<Standing>,
  seen_thing: Seen<ThingStanding>,
) {
  (hunt, thing) = (decisions.as_seen(db, seen_report), things.as_seen(db, seen_thing))
  things.check_on_shelf(thing)
  if hunt.item.status is not :missing | :not_found {
    fail calls.invalid("Only a report that's missing or closed as not found can be matched.")
  }

  (number, tag, place_id) = (hunt.number, seen_thing.value.tag, thing.details.place_id)
  signature = signatures.sign(edit db, tx.user_id, place_id)
  find = Find {
    place_id,
    spot: "",
    finder_id: tx.user_id,
    sweep_id: none,
    at: tx.now,
    signature,
    tag,
  }

  // A closed report's search was called off when it was closed.
  reopens = hunt.item.is_closed()
  item = if reopens {
    Item { ..hunt.item, status: :found(find) }
  } else {
    hunt.called_off(:found(find))
  }

  history.save(edit db, tx, number, item, :matched(tag, reopens))
  thing_history.save(
    edit db,
    tx,
    tag,
    Thing { ..thing, status: :matched(number) },
    :with_report(number, :matched),
  )
}

// Has a matched thing follow what has been decided about its report.
pub fn follow(edit db: State, tx: Tx, number: Int, tag: Int, step: MatchStep) {
  var thing = db.things.get(tag) else panic("things are never deleted")
  if thing.number() != number { panic("a report and its thing name each other") }
  if step is :wrong_item {
    thing.status = :on_shelf
    db.rulings.put((number, tag), Ruling {})
  }

  thing_history.save(edit db, tx, tag, thing, :with_report(number, step))
}
