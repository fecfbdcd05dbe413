// Brings rows from earlier releases up to date, as the server starts.
import server/rules
import ./item { Event, Find }
import ./name_keys { same_spelling_key }
import ./signature { Signature }
import ./signatures
import ./state { database, State }
import ./sweep { Sweep }

// The first release saved no names with its rows, so they get today's, which then stay. And a
// name has to be reserved again whenever `same_spelling_key` changes.
pub fn run() {
  if is_up_to_date(database.state()) { return }
  database.change(rules.no_caller(), (db, _) => {
    db.mark_as_repair()
    sign_events(edit db)
    sign_sweeps(edit db)
    sign_finds(edit db)
    reserve_shelf_names(edit db)
    reserve_handover_names(edit db)
  })
}

// A find comes with an event, so it needs no test of its own.
fn is_up_to_date(db: State) -> Bool {
  db.events.all().all(row => is_reserved(db, row.value().signature))
    and db.sweeps.all().all(row => is_reserved(db, row.value().signature))
    and db.thing_events.all().all(row => is_reserved(db, row.value().signature))
    and db.handovers.all().all(row => is_reserved(db, row.value().giver.signature))
    and db.handovers.all().all(row => is_reserved(db, row.value().taker.signature))
}

fn is_reserved(db: State, signature: Signature?) -> Bool {
  signature is some(it) and db.signers.has(same_spelling_key(it.person))
}

fn sign_events(edit db: State) {
  for (key, event) in db.events.all().to_list() {
    signature = signatures.on_event(db, event)
    signatures.reserve(edit db, signature, event.user_id)
    what = if event.what is :found(find) { :found(signed(db, find)) } else { copy event.what }
    db.events.put(key, Event { ..event, what, signature })
  }
}

fn sign_sweeps(edit db: State) {
  // This shows that each place still has one searcher, and each searcher one place.
  claim only_signatures_differ(old db, db)

  for id in db.sweeps.all().keys() {
    sweep = db.sweeps.get(id) else panic("none has been removed")
    signature = signatures.on_sweep(db, sweep)
    signatures.reserve(edit db, signature, sweep.searcher_id)
    db.sweeps.put(id, Sweep { ..sweep, signature })
  }
}

spec fn only_signatures_differ(before: State, after: State) -> Bool {
  every id: Text {
    if after.sweeps.row(id) is some(sweep) {
      before.sweeps.row(id) is some(was) and was == Sweep { ..sweep, signature: was.signature }
    }
  }
}

fn sign_finds(edit db: State) {
  for number in db.items.all().keys() {
    var item = db.items.get(number) else panic("none has been removed")
    item.status = match item.status {
      :found(find) => :found(signed(db, find))
      :returned(find) => :returned(signed(db, find))
      :uncollected(find) => :uncollected(signed(db, find))
      :missing | :not_found | :withdrawn => continue
    }

    db.items.put(number, item)
  }
}

// A thing's events have always been signed.
fn reserve_shelf_names(edit db: State) {
  for event in db.thing_events.all().values() {
    signatures.reserve(edit db, event.signature, event.user_id)
  }
}

// So have handovers.
fn reserve_handover_names(edit db: State) {
  for (giver, taker) in db.handovers.all().map(row => (row.value().giver, row.value().taker)) {
    signatures.reserve(edit db, giver.signature, giver.id)
    signatures.reserve(edit db, taker.signature, taker.id)
  }
}

fn signed(db: State, find: Find) -> Find {
  Find { ..find, signature: signatures.on_find(db, find) }
}
