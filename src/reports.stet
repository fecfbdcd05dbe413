// Recording what's missing, which is the clerk's job.
import calls { Edit }
import server/backend { Staff, Tx, User }
import ./access
import ./history
import ./hunt { Hunt }
import ./item { Item, Owner, Report }
import ./meaning
import ./revision { AddedPlace, DroppedPlace, Revision, TimeMove }
import ./rulings
import ./state { State }
import ./summaries

// All that's on the clerk's form.
pub data Entry { report: Report, owner: Owner }

// Returns the item's number, which is short enough to write on a tag.
export mutation add(_: Staff, edit db: State, edit tx: Tx, entry: Entry) -> Int {
  // The item, which attendants see, has the report and nothing from the owner's part of the form.
  claim if succeeds {
    db.items.row(result) == Item { report: entry.report, reported_at: tx.now }
  }

  check_report(db, entry.report, tx.now, already_chosen: [])
  number = db.items.size() + 1
  history.add(edit db, tx, number, Item { report: entry.report, reported_at: tx.now })
  db.owners.put(number, access.for_clerks(entry.owner))
  number
}

export query entry(staff: Staff, db: State, number: Int) -> Entry { saved_entry(db, staff, number) }

// People who had the old name or description were looking for something else. So a change to either
// starts the search over, unless the clerk says that it `is_correction`.
export mutation update(
  staff: Staff,
  edit db: State,
  edit tx: Tx,
  number: Int,
  change: Edit<Entry>,
  is_correction: Bool,
) -> Entry {
  // What's saved is the report that the clerk gets back.
  claim if succeeds { db.items.row(number)?.report == result.report }

  // A new name or description leaves no place tried, and nothing else sets a sweep aside.
  claim if succeeds
      and (old db).items.row(number) is some(was)
      and db.items.row(number) is some(item) {
    is_same =
      item.report.name == was.report.name and item.report.description == was.report.description
    if is_correction or is_same {
      item.set_aside == was.set_aside
    } else {
      every place_id: Text { not meaning.is_tried(db, number, item, place_id) }
    }
  }

  hunt = access.hunt(db, number)
  if hunt.item.is_closed() {
    fail calls.invalid("That report is closed. Reopen it to edit it.")
  }

  saved = saved_entry(db, staff, number)
  edited = change.over(saved)
  if edited == saved { return edited }
  check_report(db, edited.report, tx.now, already_chosen: saved.report.place_ids)

  revision = revision_to(db, hunt, edited.report, is_correction)
  item = if revision.wording is :changed { hunt.starting_over(none) } else { copy hunt.item }
  history.save(edit db, tx, number, Item { ..item, report: edited.report }, :revised(revision))
  db.owners.put(number, access.for_clerks(edited.owner))
  if revision.wording is :changed { rulings.lift_for_report(edit db, number) }
  edited
}

// What the history has to say if this hunt's report is replaced.
fn revision_to(db: State, hunt: Hunt, report: Report, is_correction: Bool) -> Revision {
  was = hunt.item.report
  (added, dropped) = (report.places_not_in(was), was.places_not_in(report))
  moved = TimeMove { from: was.last_seen, to: report.last_seen }
  Revision {
    wording: if report.looks_like(was) {
      :same
    } else if is_correction {
      :corrected
    } else {
      :changed
    },
    added: added.map(id => AddedPlace { id, name: summaries.place(db, id).name }),
    dropped: dropped.map(id => DroppedPlace {
      id,
      name: summaries.place(db, id).name,
      was_tried: hunt.has_tried_in_vain(id),
    }),
    last_seen: if moved.from != moved.to { moved } else { none },
  }
}

fn saved_entry(db: State, staff: Staff, number: Int) -> Entry {
  report = access.item(db, number).report
  owner = access.owner(db, User.of_staff(staff), number) else panic("every item has an owner")
  Entry { report, owner }
}

// A report may keep a place that has been retired since it was chosen.
fn check_report(db: State, report: Report, now: Moment, already_chosen: [Text]) {
  if report.last_seen > now {
    fail calls.invalid("That time hasn't come yet.", field: "report.last_seen")
  }

  if Set.of(report.place_ids).size < report.place_ids.size {
    fail calls.invalid("Choose each place only once.")
  }

  for id in report.place_ids {
    place = access.place(db, id)
    if place.is_retired and not already_chosen.has(id) {
      fail calls.invalid("{place.details.name} has been retired.")
    }
  }
}
