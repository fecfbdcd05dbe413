// What a clerk decides about a report: to close it, to reopen it, or to have people look again.
import calls { Seen }
import server/backend { Staff, Tx }
import ../share/stage { Stage }
import ./access
import ./history
import ./hunt { Hunt }
import ./item { Closing, Item }
import ./matches
import ./meaning
import ./state { State }
import ./suggestions

// An item as the clerk saw it. Their screen may be out of date, so the page passes this back, and a
// decision is refused if anything has happened to the item since.
pub data Standing { key number: Int, stage: Stage, events: Int }

pub fn standing(db: State, hunt: Hunt) -> Standing {
  Standing { number: hunt.number, stage: hunt.stage(), events: db.events.count_under(hunt.number) }
}

pub fn as_seen(db: State, seen: Seen<Standing>) -> Hunt {
  hunt = access.hunt(db, seen.value.number)
  seen.check_unchanged(standing(db, hunt))
  hunt
}

export mutation close(
  _: Staff,
  edit db: State,
  edit tx: Tx,
  seen: Seen<Standing>,
  closing: Closing,
) {
  hunt = as_seen(db, seen)
  if closing is :not_found and hunt.is_exhausted() { check_shelf(db, hunt.number) }
  closed = match (closing, hunt.item.status) {
    (:returned, :found(find)) => Item { ..hunt.item, status: :returned(find) }
    (:uncollected, :found(find)) => Item { ..hunt.item, status: :uncollected(find) }
    (:returned | :uncollected, _) => fail calls.invalid("That item isn't waiting for its owner.")
    (:not_found, :missing) if hunt.is_exhausted() => hunt.called_off(:not_found)
    (:not_found, :missing) =>
      fail calls.invalid("Some of its likely places haven't been tried yet.")
    (:withdrawn, :missing) => hunt.called_off(:withdrawn)
    (:not_found | :withdrawn, _) => fail calls.invalid("That item is no longer missing.")
  }

  history.save(edit db, tx, hunt.number, closed, :closed(closing))
  if hunt.item.tag() is some(tag) {
    matches.follow(
      edit db,
      tx,
      hunt.number,
      tag,
      if closing is :returned { :returned } else { :uncollected },
    )
  }
}

fn check_shelf(db: State, number: Int) {
  if not suggestions.for_report(db, number).is_empty() {
    fail calls.invalid("Something on the shelf may be it. Match that or rule it out first.")
  }
}

// Puts a report back as it was before it was closed.
export mutation reopen(_: Staff, edit db: State, edit tx: Tx, seen: Seen<Standing>) {
  Hunt { number, item, .. } = as_seen(db, seen)
  reopened = match item.status {
    :returned(find) | :uncollected(find) => Item { ..item, status: :found(find) }
    :not_found | :withdrawn => Item { ..item, status: :missing }
    :missing | :found(_) => fail calls.invalid("That report is already open.")
  }

  history.save(edit db, tx, number, reopened, :reopened)
  if item.tag() is some(tag) { matches.follow(edit db, tx, number, tag, :reopened) }
}

// For a find that turns out to be someone else's. Its finder stopped looking for the real one, so
// their sweep mustn't count. A thing that was matched goes back on the shelf.
export mutation reject_find(_: Staff, edit db: State, edit tx: Tx, seen: Seen<Standing>) {
  // Whatever is then suggested was only hidden by the find, so it can't have been thrown away.
  claim if succeeds {
    every tag: Int {
      if meaning.is_suggested(db, seen.value.number, tag) {
        meaning.is_hidden_by_find(old db, seen.value.number, tag)
      }
    }
  }

  hunt = as_seen(db, seen)
  :found(find) = hunt.item.status else fail calls.invalid("That item isn't waiting for its owner.")
  var item = Item { ..hunt.item, status: :missing }
  if find.sweep_id is some(id) { item.set_sweep_aside(id) }
  tag = find.tag else return history.save(edit db, tx, hunt.number, item, :find_rejected)
  history.save(edit db, tx, hunt.number, item, :match_rejected(tag))
  matches.follow(edit db, tx, hunt.number, tag, :wrong_item)
}

// Asks for a new search of one place, or of them all if `place_id` is none.
export mutation look_again(
  _: Staff,
  edit db: State,
  edit tx: Tx,
  seen: Seen<Standing>,
  place_id: Text?,
) {
  hunt = as_seen(db, seen)
  if not hunt.item.is_missing() { fail calls.invalid("That item is no longer missing.") }
  if place_id is some(id) and not hunt.item.report.place_ids.has(id) {
    fail calls.invalid("That isn't one of the item's likely places.")
  }

  history.save(edit db, tx, hunt.number, hunt.starting_over(place_id), :another_look(place_id))
}
