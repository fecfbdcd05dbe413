// A small resort for scenes to start from, and the calls that its staff make.
import calls { Edit, ExportCall, Seen }
import server/scenarios { TestClient, wait }
import ../../share/kinds { ItemKind, PlaceKind }
import ../../share/stage { Stage }
import ../board
import ../decisions { Standing }
import ../desk
import ../item { Closing, Owner, Report }
import ../items
import ../matches
import ../place { PlaceDetails }
import ../places
import ../reports { Entry }
import ../rulings
import ../shelf
import ../sweep_lists
import ../sweeps
import ../thing { Details, Removal }
import ../things { NewThing, ThingStanding }
import ./staff { joined, signed_in }

// Cleo is the clerk, and Ann and Bo are attendants. The rest are the ids of places.
pub data Resort {
  cleo: TestClient,
  ann: TestClient,
  bo: TestClient,
  pool: Text,
  spa: Text,
  beach: Text,
}

pub fn open_resort() -> Resort {
  cleo = joined("Cleo", :clerk)
  Resort {
    cleo,
    ann: joined("Ann"),
    bo: joined("Bo"),
    pool: add_place(cleo, "Pool deck"),
    spa: add_place(cleo, "Spa"),
    beach: add_place(cleo, "Beach"),
  }
}

// Lets more time pass than a session lasts, and signs Cleo and Ann in again.
pub fn Resort.a_month_later(self) -> Resort {
  wait(24h * 31)
  Resort { ..self, cleo: signed_in("Cleo"), ann: signed_in("Ann") }
}

// Places

// Returns the place's id.
pub fn add_place(clerk: TestClient, name: Str, kind: PlaceKind = :other, tips: Str = "") -> Text {
  clerk.send(Server.places.add(PlaceDetails { name, kind, tips }))
}

pub fn Resort.edit_place(self, id: Str, alter: fn(edit PlaceDetails)) {
  listed = @cleo.send(Server.places.list()).first_where(it => it.id == id) else panic("not listed")
  var edited = copy listed.details
  alter(edit edited)
  _ = @cleo.send(Server.places.update(id, Edit.of(listed.details, edited)))
}

// Reports

// An entry for something that was last seen an hour ago, unless another time is given.
pub fn entry_for(
  name: Str,
  place_ids: List<Text>,
  is_urgent: Bool = false,
  kind: ItemKind = :other,
  last_seen: Moment? = none,
) -> Entry {
  Entry {
    report: Report {
      name,
      kind,
      is_urgent,
      last_seen: last_seen else (Clock.now() - 1h),
      place_ids,
    },
    owner: Owner { name: "Mrs Okafor", room: "214" },
  }
}

// Has Cleo record such an entry, and returns the item's number.
pub fn Resort.lose(
  self,
  name: Str,
  place_ids: List<Text>,
  is_urgent: Bool = false,
  kind: ItemKind = :other,
  last_seen: Moment? = none,
) -> Int {
  @cleo.send(Server.reports.add(entry_for(name, place_ids, is_urgent, kind, last_seen)))
}

pub fn Resort.edit_report(self, number: Int, is_correction: Bool = false, alter: fn(edit Entry)) {
  was = @cleo.send(Server.reports.entry(number))
  var edited = copy was
  alter(edit edited)
  _ = @cleo.send(Server.reports.update(number, Edit.of(was, edited), is_correction))
}

// An edit that changes what to look for, so it starts the search over unless it `is_correction`.
pub fn Resort.reword(self, number: Int, is_correction: Bool) {
  @edit_report(number, is_correction, entry => { entry.report.description += "Wide brim. " })
}

// An item as Cleo sees it now, for a decision about it.
pub fn Resort.seen(self, number: Int) -> Seen<Standing> {
  Seen.of(@cleo.send(Server.items.one(number)).standing)
}

pub fn Resort.stage(self, number: Int) -> Stage { @seen(number).value.stage }

pub fn Resort.close(self, number: Int, closing: Closing) {
  @cleo.send(Server.decisions.close(@seen(number), closing))
}

// Closes the report as not found, and returns just when that was.
pub fn Resort.give_up(self, number: Int) -> Moment {
  @close(number, :not_found)
  @cleo.send(Server.items.one(number)).history[0].at
}

// The items that the desk lists as having had every place tried.
pub fn Resort.exhausted(self) -> List<Int> {
  @cleo.send(Server.desk.current()).exhausted.map(it => it.item.number)
}

// The lines of an item's history and their notes, newest first.
pub fn Resort.history(self, number: Int) -> List<Text> {
  stories = @cleo.send(Server.items.one(number)).history
  stories.map(it => if it.note.is_empty() { copy it.text } else { "{it.text}: {it.note}" })
}

// The newest line of an item's history, as Ann reads it.
pub fn Resort.latest_line(self, number: Int) -> Text {
  @ann.send(Server.items.one(number)).history[0].text
}

// Sweeps

// Has Ann search a place from start to finish, and find nothing.
pub fn Resort.sweep(self, place_id: Str) {
  @ann.send(Server.sweeps.finish(@ann.send(Server.sweeps.start(place_id)), ""))
}

// The id of the sweep that this person holds.
pub fn held_sweep(person: TestClient) -> Text? { person.send(Server.sweep_lists.mine()) }

// The names of the places that are ranked on the board.
pub fn Resort.waiting_places(self) -> List<Text> {
  @ann.send(Server.board.current()).ranked.map(ranked => copy ranked.place.name)
}

// The same, with how many searches each needs.
pub fn Resort.open_searches(self) -> List<(Text, Int)> {
  @cleo.send(Server.board.current()).ranked.map(it => (copy it.place.name, it.searches))
}

// Who the board says is out searching, and where.
pub fn Resort.searchers(self) -> List<Text> {
  underway = @cleo.send(Server.board.current()).underway
  underway.map(it => "{it.sweep.searcher} in {it.sweep.place.name}")
}

// The shelf

// Has Ann log a thing, and returns its tag. It's a hat from the pool deck, unless it's said not to
// be.
pub fn Resort.hand_in(
  self,
  name: Str = "Hat",
  kind: ItemKind = :clothing,
  place_id: Text? = none,
  found_at: Moment? = none,
) -> Int {
  @ann.send(Server.things.log(NewThing { name, kind, place_id: place_id else @pool, found_at }))
}

// The lines of a thing's history, as Ann reads them.
pub fn Resort.thing_history(self, tag: Int) -> List<Text> {
  @ann.send(Server.shelf.one(tag)).history.map(story => copy story.text)
}

// A thing as Cleo sees it now, for a decision about it.
pub fn Resort.seen_thing(self, tag: Int) -> Seen<ThingStanding> {
  Seen.of(@cleo.send(Server.shelf.one(tag)).standing)
}

pub fn Resort.edit_thing(self, tag: Int, alter: fn(edit Details)) {
  was = @cleo.send(Server.things.details(tag))
  var edited = copy was
  alter(edit edited)
  _ = @cleo.send(Server.things.update(tag, Edit.of(was, edited)))
}

pub fn Resort.take_off(self, tag: Int, removal: Removal, note: Str = "") {
  @cleo.send(Server.things.take_off(@seen_thing(tag), removal, note))
}

// Suggestions

// The tags that Cleo is shown for a report, in order.
pub fn Resort.tags_for(self, number: Int) -> List<Int> {
  @cleo.send(Server.items.one(number)).suggestions.map(it => it.thing.tag)
}

// The numbers of the reports that she's shown for a thing, in order.
pub fn Resort.numbers_for(self, tag: Int) -> List<Int> {
  @cleo.send(Server.shelf.one(tag)).suggestions.map(it => it.item.number)
}

// The call that rules out these things for these reports, as they all stand now.
pub fn Resort.ruling_out(self, numbers: [Int], tags: [Int]) -> ExportCall<()> {
  Server.rulings.rule_out(
    Seen.of(numbers.map(number => @seen(number).value)),
    Seen.of(tags.map(tag => @seen_thing(tag).value)),
  )
}

pub fn Resort.rule_out(self, number: Int, tag: Int) { @cleo.send(@ruling_out([number], [tag])) }

// The call that matches this thing to this report, as they both stand now.
pub fn Resort.matching(self, number: Int, tag: Int) -> ExportCall<()> {
  Server.matches.make(@seen(number), @seen_thing(tag))
}
