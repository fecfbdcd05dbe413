// What the page is told about a place, an item, a thing or a sweep. Anyone who is signed in may see
// all of it, so nothing about an owner belongs here.
import fields
import ../share/kinds { ItemKind, PlaceKind }
import ../share/stage { Stage, ThingStage }
import ./hunt { Hunt }
import ./hunts
import ./item { Find }
import ./name_keys { sort_key }
import ./signatures
import ./state { State }
import ./sweep { End, Sweep }
import ./thing { Thing }

pub data PlaceSummary { key id: Text, name: Text, kind: PlaceKind }

pub fn place(db: State, id: Str) -> PlaceSummary {
  details = db.places.get(id)?.details else panic("places are never deleted")
  PlaceSummary { id, name: details.name, kind: details.kind }
}

// In order of name.
pub fn all_places(db: State) -> List<PlaceSummary> {
  db.places.all_by(it => it.name).keys().map(id => place(db, id))
}

pub data ItemSummary {
  key number: Int,
  name: Text,
  kind: ItemKind,
  description: Text,
  is_urgent: Bool,
  last_seen: Moment,
  reported_at: Moment,
  stage: Stage,
}

pub fn item(hunt: Hunt) -> ItemSummary {
  report = hunt.item.report
  ItemSummary {
    number: hunt.number,
    name: report.name,
    kind: report.kind,
    description: report.description,
    is_urgent: report.is_urgent,
    last_seen: report.last_seen,
    reported_at: hunt.item.reported_at,
    stage: hunt.stage(),
  }
}

// `number` is that of the report that it's matched to.
pub data ThingSummary {
  key tag: Int,
  name: Text,
  kind: ItemKind,
  description: Text,
  place: Text,
  found_at: Moment,
  stage: ThingStage,
  number: Int?,
}

pub ThingSummary is fields.Fields

pub fn thing(db: State, tag: Int, saved: Thing) -> ThingSummary {
  details = saved.details
  ThingSummary {
    tag,
    name: details.name,
    kind: details.kind,
    description: details.description,
    place: place(db, details.place_id).name,
    found_at: details.found_at,
    stage: thing_stage(db, saved),
    number: saved.number(),
  }
}

fn thing_stage(db: State, saved: Thing) -> ThingStage {
  match saved.status {
    :on_shelf => :on_shelf
    :taken_off(:given_back) => :given_back
    :taken_off(:disposed_of) => :disposed_of
    :taken_off(:mistake) => :mistake
    :matched(number) => match db.items.get(number)?.status {
      some(:returned(_)) => :returned
      some(:uncollected(_)) => :uncollected
      else => :matched
    }
  }
}

// `held_since` is when its searcher claimed it, or was handed it.
pub data SweepSummary {
  key id: Text,
  place: PlaceSummary,
  searcher: Text,
  held_since: Moment,
  was_handed_over: Bool,
  end: End?,
}

pub fn sweep(db: State, id: Str, saved: Sweep) -> SweepSummary {
  claim if saved.signature is some(signed) { result.searcher == signed.person }

  handed_over_at = db.handovers.read((id, saved.handovers), latest => latest.at)
  SweepSummary {
    id,
    place: place(db, saved.place_id),
    searcher: signatures.on_sweep(db, saved).person,
    held_since: handed_over_at else saved.started_at,
    was_handed_over: handed_over_at is not none,
    end: saved.end,
  }
}

pub data HandoverSummary { giver: Text, note: Text }

// How the sweep came to its searcher, unless they claimed it.
pub fn latest_handover(db: State, id: Str, saved: Sweep) -> HandoverSummary? {
  handover = try db.handovers.get((id, saved.handovers))
  HandoverSummary { giver: handover.giver.signature.person, note: handover.note }
}

pub data FindSummary {
  place_id: Text,
  place: Text,
  spot: Text,
  finder: Text,
  at: Moment,
  tag: Int?,
}

pub fn find(db: State, saved: Find) -> FindSummary {
  claim if saved.signature is some(it) { result.finder == it.person and result.place == it.place }

  signed = signatures.on_find(db, saved)
  FindSummary {
    place_id: saved.place_id,
    place: signed.place,
    spot: saved.spot,
    finder: signed.person,
    at: saved.at,
    tag: saved.tag,
  }
}

// `left_out` is for a place where someone is on a sweep that won't count for the item.
pub type Progress =
  | untried
  | left_out(SweepSummary)
  | being_searched(SweepSummary)
  | tried(SweepSummary)
  | found_here

pub data LikelyPlace { place: PlaceSummary, progress: Progress }

// In order of name.
pub fn likely_places(db: State, hunt: Hunt) -> List<LikelyPlace> {
  places = hunt.item.report.place_ids.map(id => LikelyPlace {
    place: place(db, id),
    progress: progress(db, hunt, id),
  })

  places.sorted_by(likely => sort_key(likely.place.name))
}

fn progress(db: State, hunt: Hunt, place_id: Str) -> Progress {
  claim (result is :tried(_))
    == (hunt.has_tried(place_id) and hunt.item.find()?.place_id != place_id)

  if hunt.item.find()?.place_id == place_id { return :found_here }
  for id, visit in hunt.visits {
    if visit.place_id == place_id and hunt.counts(id) {
      tried = db.sweeps.read(id, saved => sweep(db, id, saved))
      return :tried(tried else panic("sweeps are never deleted"))
    }
  }

  if not hunt.needs(place_id) { return :untried }
  (id, saved) = hunts.sweep_in(db, place_id) else return :untried
  underway = sweep(db, id, saved)
  if hunt.is_being_searched(place_id) { :being_searched(underway) } else { :left_out(underway) }
}
