// Recording what's missing, which is the clerk's job.
import calls
import server/backend { Staff, Tx }
import ./access
import ./history
import ./item { Item, Owner, Report }
import ./state { State }

// All that's on the clerk's form.
pub data Entry { report: Report, owner: Owner }

// Returns the item's number, which is short enough to write on a tag.
export mutation add(_: Staff, edit db: State, edit tx: Tx, entry: Entry) -> Int {
  check_report(db, entry.report, tx.now)
  number = db.items.size() + 1
  history.add(edit db, tx, number, Item { report: entry.report, reported_at: tx.now })
  db.owners.put(number, access.for_clerks(entry.owner))
  number
}

export query entry(staff: Staff, db: State, number: Int) -> Entry {
  report = access.item(db, number).report
  owner = access.owner(db, staff.role, number) else panic("every item has an owner")
  Entry { report, owner }
}

fn check_report(db: State, report: Report, now: Moment) {
  if report.last_seen > now {
    fail calls.invalid("That time hasn't come yet.", field: "report.last_seen")
  }

  if Set.of(report.place_ids).size < report.place_ids.size {
    fail calls.invalid("Choose each place only once.")
  }

  for id in report.place_ids {
    place = access.place(db, id)
    if place.is_retired { fail calls.invalid("{place.details.name} has been retired.") }
  }
}
