// What the server saves. Rows are held in memory, and each change is synced to a log on disk before
// the reply is sent. rules.stet has the rules that every change has to follow.
part rules

import server/members
import server/private_rows { Private }
import server/saved_state
import server/store
import ./history_rules
import ./item { Event, Item, SavedOwner }
import ./item_rules
import ./name_keys { person_key_from, same_person_key, same_place_key, sort_key }
import ./name_rules
import ./pair_rules
import ./place { Place }
import ./roles { Role }
import ./sweep { Handover, Sweep }
import ./sweep_rules
import ./thing { Ruling, SavedNote, Thing, ThingEvent }
import ./thing_rules

pub type UserName = Text
  where not it.is_blank() and it.char_count() <= 100, "Enter a name of up to 100 characters."

pub type State {
  // By user id. Show these to others, and not email addresses.
  pub names: store.Table<Text, UserName, store.InMemory, NameIndexes> = store.Table(),
  // The user id of whoever first signed anything with a name, by its `same_spelling_key`.
  pub signers: store.Table<Text, Text, store.InMemory, SignerIndexes> = store.Table(),
  // The user id of whoever last invited someone, by the invitee's. Earlier releases saved none.
  pub inviters: store.Table<Text, Text, store.InMemory, InviterIndexes> = store.Table(),
  pub places: store.Table<Text, Place, store.InMemory, PlaceIndexes> = store.Table(),  // by id
  // by number, from 1
  pub items: store.Table<Int, Item, store.InMemory, ItemIndexes> = store.Table(),
  pub owners: store.Table<Int, Private<SavedOwner>> = store.Table(),  // by the item's number
  // by that, and then in order
  pub events: store.Table<(Int, Int), Event, store.InMemory, EventIndexes> = store.Table(),
  pub sweeps: store.Table<Text, Sweep, store.InMemory, SweepIndexes> = store.Table(),  // by id
  // by that, and then in order from 1
  pub handovers: store.Table<(Text, Int), Handover> = store.Table(),
  // by tag, where 1 is H1
  pub things: store.Table<Int, Thing, store.InMemory, ThingIndexes> = store.Table(),
  pub thing_events: store.Table<(Int, Int), ThingEvent> = store.Table(),   // by that, and in order
  pub notes: store.Table<(Int, Int), Private<SavedNote>> = store.Table(),  // by their events' keys
  // The pairs that are ruled out now, by the item's number and the thing's tag.
  pub rulings: store.Table<(Int, Int), Ruling, store.InMemory, RulingIndexes> = store.Table(),
  repairs: Int = 0,
}

pub State is store.Tables

pub fn State.new() -> State { State {} }

// Lets this change skip `State.rules`, though not the invariants. Only repair.stet may call it.
pub fn State.mark_as_repair(edit self) { @repairs += 1 }

pub data NameIndexes { alike: store.Index<Text> }

pub NameIndexes is store.Indexes<Text, UserName> {
  // This isn't unique, since an earlier release let people share a name, and they'd stop a start.
  fn add_keys(edit self, _id: Text, name: UserName) { @alike.add(same_person_key(name)) }
}

pub data SignerIndexes { alike: store.Index<Text> }  // by `same_person_key`

pub SignerIndexes is store.Indexes<Text, Text> {
  fn add_keys(edit self, spelling: Text, _id: Text) { @alike.add(person_key_from(spelling)) }
}

pub data InviterIndexes { sender: store.Index<Text> }

pub InviterIndexes is store.Indexes<Text, Text> {
  fn add_keys(edit self, _invitee_id: Text, sender_id: Text) { @sender.add(sender_id) }
}

pub data PlaceIndexes { name: store.Index<Text>, alike: store.Index<Text> }

pub PlaceIndexes is store.Indexes<Text, Place> {
  // Two places with one name could each have a searcher, so the index that sorts them is unique.
  // `alike` isn't, since an earlier release let such twins in, and they'd stop a start.
  fn add_keys(edit self, _id: Text, place: Place) {
    @name.add_unique(sort_key(place.details.name))
    @alike.add(same_place_key(place.details.name))
  }
}

pub data ItemIndexes {
  missing: store.Index<Bool>,
  unfound: store.Index<Bool>,  // missing, or closed as not found
  awaiting_owner: store.Index<Bool>,
  found_on: store.Index<Text>,  // the sweep that found it
}

pub ItemIndexes is store.Indexes<Int, Item> {
  fn add_keys(edit self, _number: Int, item: Item) {
    @missing.add(item.is_missing())
    if item.status is :missing | :not_found { @unfound.add(true) }
    if item.status is :found(_) { @awaiting_owner.add(true) }
    if item.find()?.sweep_id is some(id) { @found_on.add(id) }
  }
}

pub data EventIndexes {
  undone_late: store.Index<(Int, Text)>,  // the item's number and the sweep's id
  gave_up: store.Index<Int>,              // the item's number, if this closed it as not found
}

pub EventIndexes is store.Indexes<(Int, Int), Event> {
  fn add_keys(edit self, key: (Int, Int), event: Event) {
    if event.what is :find_undone_late(sweep_id) { @undone_late.add((key.0, sweep_id)) }
    if event.what is :closed(:not_found) { @gave_up.add(key.0) }
  }
}

pub data ThingIndexes { on_shelf: store.Index<Bool> }

pub ThingIndexes is store.Indexes<Int, Thing> {
  fn add_keys(edit self, _tag: Int, thing: Thing) {
    if thing.is_on_shelf() { @on_shelf.add(true) }
  }
}

pub data RulingIndexes { tag: store.Index<Int> }

pub RulingIndexes is store.Indexes<(Int, Int), Ruling> {
  fn add_keys(edit self, key: (Int, Int), _ruling: Ruling) { @tag.add(key.1) }
}

pub data SweepIndexes {
  listed: store.Index<Int>,        // each item on its list
  visited: store.Index<Int>,       // the same, unless it was left or taken back
  underway_in: store.Index<Text>,  // its place, until it ends
  underway_by: store.Index<Text>,  // its searcher, until it ends
  ended: store.Index<Moment>,
  finished_in: store.Index<(Text, Moment)>,
}

pub SweepIndexes is store.Indexes<Text, Sweep> {
  fn add_keys(edit self, _id: Text, sweep: Sweep) {
    claim every number: Int {
      @listed.has(number) == ((old @listed).has(number) or sweep.list.has(number))
    }

    claim every number: Int {
      @visited.has(number)
        == ((old @visited).has(number) or (sweep.may_count() and sweep.list.has(number)))
    }

    // The rules and the board find searchers by these, so they have just the sweeps under way.
    claim every id: Text {
      @underway_in.has(id)
        == ((old @underway_in).has(id) or (sweep.end is none and sweep.place_id == id))
    }

    claim every id: Text {
      @underway_by.has(id)
        == ((old @underway_by).has(id) or (sweep.end is none and sweep.searcher_id == id))
    }

    for number in sweep.list {
      @listed.add(number)
      if sweep.may_count() { @visited.add(number) }
    }

    if sweep.end is some(end) {
      @ended.add(end.at)
      if sweep.is_finished() { @finished_in.add((sweep.place_id, end.at)) }
    } else {
      @underway_in.add(sweep.place_id)
      @underway_by.add(sweep.searcher_id)
    }
  }
}

pub const database = saved_state.Database<State>.new()

// Users sign in with an email address that they've shown is theirs. Their session is in a cookie.
pub const store_options: saved_state.Options = saved_state.Options {
  members: members.Options {
    token_transport: :cookie,
    names: :confirmed_emails,
    top_role: Role.manager.rank(),  // so that a manager who leaves can be removed by another
  },
}
