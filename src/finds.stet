// Reporting that an item has been found, which anyone may do.
import calls
import server/backend { Tx }
import ./access
import ./history
import ./hunts
import ./item { Find, Happening, Item }
import ./place { Note }
import ./signatures
import ./state { State }
import ./sweep { Sweep }

// The item needn't be on the finder's list, since things turn up where nobody expected them.
export mutation report(edit db: State, edit tx: Tx, number: Int, place_id: Text, spot: Note) {
  hunt = access.hunt(db, number)
  _ = access.place(db, place_id)
  if not hunt.item.is_missing() { fail calls.invalid(why_not_missing(db, hunt.item)) }

  own = own_sweep_in(db, tx.user_id, place_id)
  signature = signatures.sign(edit db, tx.user_id, place_id)
  find = Find {
    place_id,
    spot,
    finder_id: tx.user_id,
    sweep_id: own?.0,
    at: tx.now,
    signature,
    handovers: own?.1.handovers else 0,
  }

  history.save(edit db, tx, number, hunt.called_off(:found(find)), :found(find))
}

const longest_slip = 2m

// After a slip of the thumb, the item goes back on the finder's list, but not on anyone else's. Any
// later, they've been searching without looking for it, so their sweep mustn't count.
export mutation undo(edit db: State, edit tx: Tx, number: Int) {
  var item = access.item(db, number)
  if not access.may_undo_find(db, tx.user_id, item) {
    fail calls.forbidden(
      "Only its finder can undo a find, and only during their sweep. Ask a clerk."
    )
  }

  var what = Happening.find_undone
  if item.find() is some(find) and find.sweep_id is some(id) and tx.now - find.at > longest_slip {
    item.set_sweep_aside(id)
    what = :find_undone_late(id)
  }

  history.save(edit db, tx, number, Item { ..item, status: :missing }, what)
}

fn own_sweep_in(db: State, searcher_id: Str, place_id: Str) -> (Text, Sweep)? {
  (id, sweep) = try hunts.sweep_by(db, searcher_id)
  if sweep.place_id == place_id { (id, sweep) } else { none }
}

fn why_not_missing(db: State, item: Item) -> Text {
  find = item.find() else return "That report has been closed. Take what you found to the desk."
  signed = signatures.on_find(db, find)
  if find.tag is some(tag) {
    return "{signed.person} already matched that to H{tag}. Take yours to the desk as well."
  }

  "{signed.person} already found that in {signed.place}. Take yours to the desk as well."
}
