// A small resort for scenes to start from.
import calls { Edit, ExportCall, Seen }
import server/scenarios { TestClient }
import ../share/kinds { ItemKind }
import ./account { joined }
import ./decisions { Standing }
import ./items
import ./item { Owner, Report }
import ./people { invited }
import ./place { PlaceDetails }
import ./reports { Entry }
import ./places
import ./sweeps
import ./board
import ./matches
import ./rulings
import ./shelf
import ./thing { Details, Removal }
import ./things { NewThing, ThingStanding }

// Cleo is the clerk, and Ann and Bo are attendants. The rest are the ids of places.
pub data Resort {
  cleo: TestClient,
  ann: TestClient,
  bo: TestClient,
  pool: Text,
  spa: Text,
  beach: Text,
}

pub fn open_resort() -> Resort {
  cleo = invited("Cleo", :clerk).0
  Resort {
    cleo,
    ann: joined("Ann"),
    bo: joined("Bo"),
    pool: cleo.send(Server.places.add(PlaceDetails { name: "Pool deck" })),
    spa: cleo.send(Server.places.add(PlaceDetails { name: "Spa" })),
    beach: cleo.send(Server.places.add(PlaceDetails { name: "Beach" })),
  }
}

// An entry for something that was last seen an hour ago.
pub fn entry_for(name: Str, place_ids: List<Text>, is_urgent: Bool = false) -> Entry {
  Entry {
    report: Report { name, is_urgent, last_seen: Clock.now() - 1h, place_ids },
    owner: Owner { name: "Mrs Okafor", room: "214" },
  }
}

// Has Cleo record a missing item, and returns its number.
pub fn Resort.lose(self, name: Str, place_ids: List<Text>, is_urgent: Bool = false) -> Int {
  @cleo.send(Server.reports.add(entry_for(name, place_ids, is_urgent)))
}

// Has Ann search a place from start to finish, and find nothing.
pub fn Resort.sweep(self, place_id: Str) {
  @ann.send(Server.sweeps.finish(@ann.send(Server.sweeps.start(place_id)), ""))
}

// An item as Cleo sees it now, for a decision about it.
pub fn Resort.seen(self, number: Int) -> Seen<Standing> {
  Seen.of(@cleo.send(Server.items.one(number)).standing)
}

// The names of the places that are ranked on the board.
pub fn Resort.waiting_places(self) -> List<Text> {
  @ann.send(Server.board.current()).ranked.map(ranked => copy ranked.place.name)
}

// Has Ann log a thing, and returns its tag. It's a hat from the pool deck, unless it's said not to
// be.
pub fn Resort.hand_in(
  self,
  name: Str = "Hat",
  kind: ItemKind = :clothing,
  place_id: Text? = none,
  found_at: Moment? = none,
) -> Int {
  @ann.send(Server.things.log(NewThing { name, kind, place_id: place_id else @pool, found_at }))
}

// The lines of a thing's history, as Ann reads them.
pub fn Resort.thing_history(self, tag: Int) -> List<Text> {
  @ann.send(Server.shelf.one(tag)).history.map(story => copy story.text)
}

// A thing as Cleo sees it now, for a decision about it.
pub fn Resort.seen_thing(self, tag: Int) -> Seen<ThingStanding> {
  Seen.of(@cleo.send(Server.shelf.one(tag)).standing)
}

pub fn Resort.edit_thing(self, tag: Int, alter: fn(edit Details)) {
  was = @cleo.send(Server.things.details(tag))
  var edited = copy was
  alter(edit edited)
  _ = @cleo.send(Server.things.update(tag, Edit.of(was, edited)))
}

pub fn Resort.take_off(self, tag: Int, removal: Removal, note: Str = "") {
  @cleo.send(Server.things.take_off(@seen_thing(tag), removal, note))
}

// The call that rules out these things for these reports, as they all stand now.
pub fn Resort.ruling_out(self, numbers: [Int], tags: [Int]) -> ExportCall<()> {
  Server.rulings.rule_out(
    Seen.of(numbers.map(number => @seen(number).value)),
    Seen.of(tags.map(tag => @seen_thing(tag).value)),
  )
}

pub fn Resort.rule_out(self, number: Int, tag: Int) { @cleo.send(@ruling_out([number], [tag])) }

// The call that matches this thing to this report, as they both stand now.
pub fn Resort.matching(self, number: Int, tag: Int) -> ExportCall<()> {
  Server.matches.make(@seen(number), @seen_thing(tag))
}
