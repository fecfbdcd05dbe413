// Compares the server with a plain model, over long runs of random steps. The server works out what
// counts from its sweeps, whereas the model ticks off places as it goes, so they share no logic.
import calls { Edit, ExportCall, Seen }
import random
import server/scenarios { TestClient, wait }
import ../share/kinds { ItemKind }
import ../share/stage { Stage }
import ./board
import ./decisions { Standing }
import ./desk
import ./finds
import ./handovers
import ./items
import ./main { play }
import ./scenes/resort { open_resort, Resort }
import ./scenes/staff { id_of }
import ./shelf
import ./sweep_lists
import ./sweeps
import ./thing { Removal }
import ./things

// `tried` has the time that each place's sweep began. `stage` is never :exhausted.
data Lost {
  looks: Looks,
  likely: List<Text>,
  stage: Stage = :searching,
  tried: Map<Text, Moment> = Map(),
  seen: Moment,
  closed_at: Moment? = none,
}

// Each name has its words written out, so that the model doesn't split any text.
data Looks { name: Text, words: List<Text>, kind: ItemKind }

const all_looks: List<Looks> = [
  Looks { name: "Sun hat", words: ["sun", "hat"], kind: :clothing },
  Looks { name: "My HAT", words: ["hat"], kind: :other },
  Looks { name: "My hats", words: ["hats"], kind: :clothing },
  Looks { name: "Sun-cream", words: ["sun", "cream"], kind: :medicine },
]

// `matched_to` and `ruled_out` hold indexes of items.
data Shelved {
  looks: Looks,
  place: Text,
  found_at: Moment,
  is_taken_off: Bool = false,
  matched_to: Int? = none,
  ruled_out: List<Int> = [],
}

// A find that can still be undone. `was_looking` is false if an undo can't put it back on the list.
data OwnFind { item: Int, at: Moment, was_looking: Bool }

// `received` and `looking` hold indexes of items. `settled` has the finder and the item of each
// find that was made before a handover.
data Searcher {
  sweep_id: Text,
  place: Text,
  began: Moment,
  received: List<Int>,
  looking: List<Int>,
  found: List<OwnFind> = [],
  settled: List<(Int, Int)> = [],
}

const crew_names: List<Text> = ["Ann", "Bo", "Cleo"]
const place_names: List<Text> = ["Pool deck", "Spa", "Beach"]

// `searchers` are by their index in `crew`.
data World {
  resort: Resort,
  crew: List<TestClient>,
  places: List<Text>,
  items: List<Lost> = [],
  shelf: List<Shelved> = [],
  searchers: Map<Int, Searcher> = Map(),
}

fn Lost.has_tried(self, place: Str) -> Bool { @tried.get(place) is some(began) and began >= @seen }

fn Lost.needs(self, place: Str) -> Bool {
  @stage is :searching and @likely.has(place) and not @has_tried(place)
}

fn Lost.is_exhausted(self) -> Bool {
  @stage is :searching and not @likely.any(place => @needs(place))
}

fn World.needy(self, place: Str) -> List<Int> {
  var needy = List<Int>()
  for i, item in @items {
    if item.needs(place) { needy.push(i) }
  }

  needy
}

fn World.seen(self, i: Int) -> Seen<Standing> { @resort.seen(i + 1) }

// Sends a call, expects it to be accepted just if the model allows it, and returns whether it was.
fn attempt(client: TestClient, call: ExportCall<()>, is_allowed: Bool) -> Bool {
  status = client.post_call(call).status()
  expect status < 500 and (status < 300) == is_allowed
  is_allowed
}

fn World.stop_looking_for(edit self, i: Int) {
  for _, edit searcher in @searchers {
    searcher.looking.retain(it => it != i)
    searcher.found.retain(it => it.item != i)
    searcher.settled.retain(it => it.1 != i)
  }
}

fn World.lose(edit self, likely: List<Text>) {
  looks = all_looks[@items.size % all_looks.size]
  _ = @resort.lose(looks.name, likely, kind: looks.kind)
  @items.push(Lost { looks, likely, seen: Clock.now() - 1h })
}

fn World.claim_place(edit self, who: Int, place: Str) {
  looking = @needy(place)
  is_free = not @searchers.has(who) and not @searchers.any((_, it) => it.place == place)
  if not is_free or looking.is_empty() {
    expect @crew[who].send(Server.sweeps.start(place)) fails e and e.kind is :invalid
    return
  }

  sweep_id = @crew[who].send(Server.sweeps.start(place))
  @searchers[who] = Searcher { sweep_id, place, began: Clock.now(), received: looking, looking }
}

fn World.end_sweep(edit self, who: Int, is_finished: Bool) {
  searcher = @searchers.swap_remove(who) else return
  if not is_finished {
    return @crew[who].send(Server.sweeps.leave(searcher.sweep_id))
  }

  @crew[who].send(Server.sweeps.finish(searcher.sweep_id, ""))
  for i in searcher.looking { @items[i].tried[searcher.place] = searcher.began }
}

// `who` tries to hand over the sweep that `holder` has.
fn World.hand_over(edit self, who: Int, holder: Int, to: Int) {
  var searcher = copy (@searchers.get(holder) else return)
  call = Server.handovers.make(searcher.sweep_id, id_of(@resort.cleo, crew_names[to]), "")
  if not attempt(@crew[who], call, who == holder and not @searchers.has(to)) { return }

  place = place_names[@places.find(searcher.place) else panic("that's a place")]
  line = "{crew_names[who]} handed a sweep of {place} to {crew_names[to]}"
  for i in 0..@items.size {
    latest = @crew[to].send(Server.items.one(i + 1)).history[0]
    expect (latest.text == line and Clock.now() - latest.at < 1s) == searcher.received.has(i)
  }

  searcher.settled += searcher.found.map(it => (who, it.item))
  searcher.found.clear()
  for (finder, i) in searcher.settled {
    for person in [finder, to] { _ = attempt(@crew[person], Server.finds.undo(i + 1), false) }
  }

  _ = @searchers.swap_remove(who)
  @searchers[to] = searcher
}

fn World.find(edit self, who: Int, i: Int) {
  place = copy (@searchers.get(who)?.place else @places[0])
  if not attempt(@crew[who], Server.finds.report(i + 1, place, ""), @items[i].stage is :searching) {
    return
  }

  was_looking = @searchers.get(who) is some(own) and own.looking.has(i)
  @stop_looking_for(i)
  @items[i].stage = :found
  if edit @searchers.get(who) is some(finder) {
    finder.found.push(OwnFind { item: i, at: Clock.now(), was_looking })
  }
}

fn World.undo_last_find(edit self, who: Int, pause: Duration) {
  edit searcher = @searchers.get(who) else return
  OwnFind { item: i, at, was_looking } = searcher.found.pop() else return
  wait(pause)
  if not attempt(@crew[who], Server.finds.undo(i + 1), @items[i].stage is :found) { return }
  if was_looking and Clock.now() - at <= 2m { searcher.looking.push(i) }
  @items[i].stage = :searching
}

fn World.reject_find(edit self, i: Int) {
  if not attempt(@resort.cleo, Server.decisions.reject_find(@seen(i)), @items[i].stage is :found) {
    return
  }

  @stop_looking_for(i)
  @items[i].stage = :searching
  for edit thing in @shelf {
    if thing.matched_to == i {
      thing.matched_to = none
      thing.ruled_out.push(i)
    }
  }
}

// A report that's closed as not found or withdrawn is reopened, and any other is closed if it can
// be.
fn World.close_or_reopen(edit self, i: Int, gives_up: Bool) {
  (cleo, seen, item) = (copy @resort.cleo, @seen(i), copy @items[i])
  if item.stage is :withdrawn | :not_found {
    cleo.send(Server.decisions.reopen(seen))
    @items[i].stage = :searching
    return
  }

  closing = Server.decisions.close(seen, if gives_up { :not_found } else { :withdrawn })
  if not attempt(
    cleo,
    closing,
    if gives_up {
      item.is_exhausted() and @suggested_for(i).is_empty()
    } else {
      item.stage is :searching
    },
  ) {
    return
  }

  @stop_looking_for(i)
  @items[i].stage = if gives_up { :not_found } else { :withdrawn }
  @items[i].closed_at = Clock.now()
}

fn World.look_again(edit self, i: Int, place: Str) {
  is_allowed = @items[i].stage is :searching and @items[i].likely.has(place)
  if not attempt(@resort.cleo, Server.decisions.look_again(@seen(i), Text(place)), is_allowed) {
    return
  }

  _ = @items[i].tried.swap_remove(place)
  for _, edit searcher in @searchers {
    if searcher.place == place { searcher.looking.retain(it => it != i) }
  }
}

type Rewording = untouched | corrected | changed

fn World.edit_report(
  edit self,
  i: Int,
  likely: List<Text>,
  was_just_seen: Bool,
  rewording: Rewording,
) {
  if @items[i].stage is :withdrawn | :not_found | :returned { return }

  // The server's time is in whole milliseconds, so the test's own can be just ahead of it.
  just_now = Clock.now() - 1ms
  @resort.edit_report(i + 1, is_correction: rewording is not :changed, entry => {
    entry.report.place_ids = likely
    entry.owner.notes += "s"  // so that there's always something to save
    if rewording is not :untouched { entry.report.description += "s" }
    if was_just_seen { entry.report.last_seen = just_now }
  })

  expect @resort.latest_line(i + 1) == @line_for_edit(@items[i], likely, was_just_seen, rewording)

  @items[i].likely = likely
  if was_just_seen { @items[i].seen = just_now }
  if rewording is not :changed { return }
  @items[i].tried.clear()
  for edit thing in @shelf { thing.ruled_out.retain(it => it != i) }
  for _, edit searcher in @searchers {
    searcher.looking.retain(it => it != i)
    for edit find in searcher.found {
      if find.item == i { find.was_looking = false }
    }
  }
}

fn World.line_for_edit(
  self,
  item: Lost,
  likely: [Text],
  was_just_seen: Bool,
  rewording: Rewording,
) -> Text {
  var added = List<Text>(), dropped = List<Text>(), rest = List<Text>()
  for i, name in place_names {
    place = @places[i]
    match (item.likely.has(place), likely.has(place), item.has_tried(place)) {
      (false, true, _) => added.push("added {name}")
      (true, false, true) => dropped.push("dropped {name}, which had been tried")
      (true, false, false) => dropped.push("dropped {name} untried")
      else => {}
    }
  }

  match rewording {
    :untouched => {}
    :corrected => rest.push(
      "made a small correction to the name or description, so the sweeps so far were kept"
    )
    :changed => rest.push("changed what to look for, so every place needed a new search")
  }

  if was_just_seen { rest.push("moved “last seen”") }
  said = added + dropped + rest
  if said.is_empty() { "Cleo edited the report" } else { "Cleo {said.join("; ")}" }
}

fn Shelved.is_on_shelf(self) -> Bool { not @is_taken_off and @matched_to is none }

// How many signs there are that thing t is item i, or 0 if it isn't suggested.
fn World.signs(self, i: Int, t: Int) -> Int {
  (item, thing) = (@items[i], @shelf[t])
  is_wanted = item.stage is :searching
    or (item.stage is :not_found and item.closed_at is some(at) and thing.found_at - at <= 24h * 30)
  if not is_wanted or not thing.is_on_shelf() or thing.ruled_out.has(i) { return 0 }
  if item.seen - thing.found_at > 24h { return 0 }

  var signs = 0
  if item.looks.kind == thing.looks.kind { signs += 1 }
  if thing.looks.words.any(word => item.looks.words.has(word)) { signs += 1 }
  if item.likely.has(thing.place) { signs += 1 }
  if signs < 2 { 0 } else { signs }
}

fn World.suggested_for(self, i: Int) -> List<Int> {
  latest_first = List.filled_by(@shelf.size, t => t).sorted_by(t => @shelf[t].found_at).reversed()
  latest_first.filter(t => @signs(i, t) == 3) + latest_first.filter(t => @signs(i, t) == 2)
}

fn World.reports_for(self, t: Int) -> List<Int> {
  oldest_first = List.filled_by(@items.size, i => i)
  oldest_first.filter(i => @signs(i, t) == 3) + oldest_first.filter(i => @signs(i, t) == 2)
}

// Whether thing t would be suggested if every find at the desk were turned down.
fn World.may_be_wanted(self, t: Int) -> Bool {
  var later = copy self
  for edit item in later.items {
    if item.stage is :found { item.stage = :searching }
  }

  not later.reports_for(t).is_empty()
}

fn World.hand_in(edit self, looks: Looks, place: Str, ago: Duration) {
  found_at = Clock.now() - ago
  _ = @resort.hand_in(looks.name, looks.kind, Text(place), found_at)
  @shelf.push(Shelved { looks, place, found_at })
}

fn World.move_thing(edit self, t: Int, place: Str) {
  was = @resort.cleo.send(Server.things.details(t + 1))
  var edited = copy was
  edited.place_id = place
  status = @resort.cleo.post_call(Server.things.update(t + 1, Edit.of(was, edited))).status()
  expect status == if @shelf[t].is_on_shelf() { 200 } else { 400 }
  if status != 200 or place == @shelf[t].place { return }
  @shelf[t].place = place
  @shelf[t].ruled_out.clear()
}

fn World.take_off_or_put_back(edit self, t: Int, removal: Removal) {
  seen = @resort.seen_thing(t + 1)
  if @shelf[t].is_taken_off {
    @resort.cleo.send(Server.things.put_back(seen))
    @shelf[t].is_taken_off = false
    return
  }

  is_allowed = @shelf[t].is_on_shelf() and (removal is not :disposed_of or not @may_be_wanted(t))
  @shelf[t].is_taken_off =
    attempt(@resort.cleo, Server.things.take_off(seen, removal, ""), is_allowed)
}

fn World.rule_out(edit self, i: Int, chosen: List<Int>) {
  is_allowed = not chosen.is_empty() and chosen.all(t => @signs(i, t) > 0)
  if attempt(@resort.cleo, @resort.ruling_out([i + 1], chosen.map(t => t + 1)), is_allowed) {
    for t in chosen { @shelf[t].ruled_out.push(i) }
  }
}

fn World.match_up(edit self, i: Int, t: Int) {
  is_allowed = @shelf[t].is_on_shelf() and @items[i].stage is :searching | :not_found
  if not attempt(@resort.cleo, @resort.matching(i + 1, t + 1), is_allowed) { return }
  @stop_looking_for(i)
  @items[i].stage = :found
  @shelf[t].matched_to = i
}

fn World.return_or_reopen(edit self, i: Int) {
  if @items[i].stage is :returned {
    @resort.cleo.send(Server.decisions.reopen(@seen(i)))
    @items[i].stage = :found
  } else if attempt(
    @resort.cleo,
    Server.decisions.close(@seen(i), :returned),
    @items[i].stage is :found,
  ) {
    @items[i].stage = :returned
  }
}

fn World.check_shelf(self, i: Int, t: Int) {
  shown = @resort.cleo.send(Server.items.one(i + 1)).suggestions
  expect shown.map(it => it.thing.tag - 1) == @suggested_for(i)

  page = @resort.cleo.send(Server.shelf.one(t + 1))
  expect page.suggestions.map(it => it.item.number - 1) == @reports_for(t)
  expect page.thing.number == @shelf[t].matched_to.map(it => it + 1)
  expect (page.thing.stage is :on_shelf) == @shelf[t].is_on_shelf()
  expect (page.thing.stage is :returned)
    == (@shelf[t].matched_to is some(its) and @items[its].stage is :returned)

  all = List.filled_by(@items.size, it => it)
  suggested = all.filter(it => not @suggested_for(it).is_empty())
  expect @resort.cleo.send(Server.desk.current()).suggested.map(it => it.number - 1) == suggested
  expect @resort.cleo.send(Server.desk.alerts()).size
    == all.count(it => suggested.has(it) or @items[it].is_exhausted() or @items[it].stage is :found)
}

fn World.check_screens(self) {
  ranked = @resort.ann.send(Server.board.current()).ranked
  counts = ranked.map(it => it.searches)
  expect counts == counts.sorted().reversed()
  for place in @places {
    is_hidden_by_find = @searchers.any((_, it) => it.place == place)
    shown = ranked.first_where(it => it.place.id == place)?.searches else 0
    expect shown == if is_hidden_by_find { 0 } else { @needy(place).size }
  }

  for who, person in @crew {
    expect person.send(Server.sweep_lists.mine()) == @searchers.get(who)?.sweep_id
  }

  for who, searcher in @searchers {
    lines = @crew[who].send(Server.sweep_lists.one(searcher.sweep_id)).lines
    expect lines.filter(it => it.mark is :to_find).map(it => it.item.number - 1)
      == searcher.looking.sorted()
  }

  told = @resort.exhausted().map(number => number - 1)
  for i, item in @items { expect told.has(i) == item.is_exhausted() }
}

fn new_world() -> World {
  resort = open_resort()
  var world = World {
    resort,
    crew: [resort.ann, resort.bo, resort.cleo],
    places: [resort.pool, resort.spa, resort.beach],
  }

  world.lose(copy world.places)
  world
}

// Steps keep to the newest few items and things, so that each goes through a lot.
fn recent(edit rng: random.Rng, count: Int) -> Int { max(0, count - 1 - rng.below(3)) }

fn World.take_search_step(edit self, edit rng: random.Rng) {
  (who, place, coin) = (rng.below(3), copy @places[rng.below(3)], rng.below(2) == 0)
  likely = @places.filter(it => it == place or rng.below(2) == 0)
  i = recent(edit rng, @items.size)
  match rng.below(24) {
    0 => @lose(likely)
    1..=6 => @claim_place(who, place)
    7..=9 => @end_sweep(who, is_finished: true)
    10 => @end_sweep(who, is_finished: false)
    11 => @find(who, i)
    12 | 13 => @undo_last_find(who, pause: if coin { 1m } else { 3m })
    14 => @reject_find(i)
    15 | 16 => @close_or_reopen(i, gives_up: coin)
    17 => @look_again(i, place)
    18..=20 => @hand_over(who, holder: who, to: rng.below(3))
    21 => @hand_over(who, holder: rng.below(3), to: rng.below(3))
    else => @edit_report(i, likely, was_just_seen: coin, rewording: Rewording.all[rng.below(3)])
  }
}

fn World.take_shelf_step(edit self, edit rng: random.Rng, i: Int, t: Int) {
  place = copy @places[rng.below(3)]
  match rng.below(12) {
    0 => @hand_in(
      all_looks[rng.below(all_looks.size)],
      place,
      [1s, 2h, 24h + 30m, 26h][rng.below(4)],
    )
    1 => @move_thing(t, place)
    2 | 3 => @take_off_or_put_back(t, Removal.all[rng.below(3)])
    4 => @rule_out(i, [t])
    5 => @rule_out(i, @suggested_for(i))
    6 => @match_up(i, t)
    7 | 8 => @reject_find(i)
    9 => @return_or_reopen(i)
    else => @close_or_reopen(i, gives_up: true)
  }
}

test "the board, the lists and the desk agree with a plain model" with scenarios {
  set_time_limit(3m)
  play(() => {
    var rng = random.new(each(1, 2, 3, 4, 5, 6, 7, 8)), world = new_world()
    for _ in 0..300 {
      wait(1s)
      world.take_search_step(edit rng)
      world.check_screens()
    }
  })
}

test "so do the shelf and its suggestions, while the searches go on" with scenarios {
  set_time_limit(3m)
  play(() => {
    var rng = random.new(each(1, 2, 3, 4, 5, 6)), world = new_world()
    world.hand_in(all_looks[0], copy world.places[0], ago: 2h)
    for _ in 0..300 {
      wait(1s)
      (i, t) = (recent(edit rng, world.items.size), recent(edit rng, world.shelf.size))
      if rng.below(2) == 0 {
        world.take_search_step(edit rng)
      } else {
        world.take_shelf_step(edit rng, i, t)
      }

      world.check_screens()
      world.check_shelf(i, t)
    }
  })
}
