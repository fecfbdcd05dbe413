// Compares the server with a plain model, over long runs of random steps. The server works out what
// counts from its sweeps, whereas the model ticks off places as it goes, so they share no logic.
import calls { Edit, ExportCall, Seen }
import random
import server/scenarios { TestClient, wait }
import ../share/stage { Stage }
import ./board
import ./decisions { Standing }
import ./desk
import ./finds
import ./items
import ./main { play }
import ./reports
import ./resort { open_resort, Resort }
import ./sweep_lists
import ./sweeps

// `tried` has the time that each place's sweep began. `stage` is never :exhausted.
data Lost {
  likely: List<Text>,
  stage: Stage = :searching,
  tried: Map<Text, Moment> = Map(),
  seen: Moment,
}

// A find that can still be undone. `was_looking` is false if an undo can't put it back on the list.
data OwnFind { item: Int, at: Moment, was_looking: Bool }

// `looking` holds indexes of items.
data Searcher {
  sweep_id: Text,
  place: Text,
  began: Moment,
  looking: List<Int>,
  found: List<OwnFind> = [],
}

// `searchers` are by their index in `crew`.
data World {
  resort: Resort,
  crew: List<TestClient>,
  places: List<Text>,
  items: List<Lost> = [],
  searchers: Map<Int, Searcher> = Map(),
}

fn Lost.has_tried(self, place: Str) -> Bool { @tried.get(place) is some(began) and began >= @seen }

fn Lost.needs(self, place: Str) -> Bool {
  @stage is :searching and @likely.has(place) and not @has_tried(place)
}

fn Lost.is_exhausted(self) -> Bool {
  @stage is :searching and not @likely.any(place => @needs(place))
}

fn World.needy(self, place: Str) -> List<Int> {
  var needy = List<Int>()
  for i, item in @items {
    if item.needs(place) { needy.push(i) }
  }

  needy
}

fn World.seen(self, i: Int) -> Seen<Standing> { @resort.seen(i + 1) }

// Sends a call, expects it to be accepted just if the model allows it, and returns whether it was.
fn attempt(client: TestClient, call: ExportCall<()>, is_allowed: Bool) -> Bool {
  status = client.post_call(call).status()
  expect status < 500 and (status < 300) == is_allowed
  is_allowed
}

fn World.stop_looking_for(edit self, i: Int) {
  for _, edit searcher in @searchers {
    searcher.looking.retain(it => it != i)
    searcher.found.retain(it => it.item != i)
  }
}

fn World.lose(edit self, likely: List<Text>) {
  _ = @resort.lose("Thing", likely)
  @items.push(Lost { likely, seen: Clock.now() - 1h })
}

fn World.claim_place(edit self, who: Int, place: Str) {
  looking = @needy(place)
  is_free = not @searchers.has(who) and not @searchers.any((_, it) => it.place == place)
  if not is_free or looking.is_empty() {
    expect @crew[who].send(Server.sweeps.start(place)) fails e and e.kind is :invalid
    return
  }

  sweep_id = @crew[who].send(Server.sweeps.start(place))
  @searchers[who] = Searcher { sweep_id, place, began: Clock.now(), looking }
}

fn World.end_sweep(edit self, who: Int, is_finished: Bool) {
  searcher = @searchers.swap_remove(who) else return
  if not is_finished {
    return @crew[who].send(Server.sweeps.leave(searcher.sweep_id))
  }

  @crew[who].send(Server.sweeps.finish(searcher.sweep_id, ""))
  for i in searcher.looking { @items[i].tried[searcher.place] = searcher.began }
}

fn World.find(edit self, who: Int, i: Int) {
  place = copy (@searchers.get(who)?.place else @places[0])
  if not attempt(@crew[who], Server.finds.report(i + 1, place, ""), @items[i].stage is :searching) {
    return
  }

  was_looking = @searchers.get(who) is some(own) and own.looking.has(i)
  @stop_looking_for(i)
  @items[i].stage = :found
  if edit @searchers.get(who) is some(finder) {
    finder.found.push(OwnFind { item: i, at: Clock.now(), was_looking })
  }
}

fn World.undo_last_find(edit self, who: Int, pause: Duration) {
  edit searcher = @searchers.get(who) else return
  OwnFind { item: i, at, was_looking } = searcher.found.pop() else return
  wait(pause)
  if not attempt(@crew[who], Server.finds.undo(i + 1), @items[i].stage is :found) { return }
  if was_looking and Clock.now() - at <= 2m { searcher.looking.push(i) }
  @items[i].stage = :searching
}

fn World.reject_find(edit self, i: Int) {
  if not attempt(@resort.cleo, Server.decisions.reject_find(@seen(i)), @items[i].stage is :found) {
    return
  }

  @stop_looking_for(i)
  @items[i].stage = :searching
}

// A report that's closed as not found or withdrawn is reopened, and any other is closed if it can
// be.
fn World.close_or_reopen(edit self, i: Int, gives_up: Bool) {
  (cleo, seen, item) = (copy @resort.cleo, @seen(i), copy @items[i])
  if item.stage is :withdrawn | :not_found {
    cleo.send(Server.decisions.reopen(seen))
    @items[i].stage = :searching
    return
  }

  closing = Server.decisions.close(seen, if gives_up { :not_found } else { :withdrawn })
  if not attempt(
    cleo,
    closing,
    if gives_up { item.is_exhausted() } else { item.stage is :searching },
  ) {
    return
  }

  @stop_looking_for(i)
  @items[i].stage = if gives_up { :not_found } else { :withdrawn }
}

fn World.look_again(edit self, i: Int, place: Str) {
  is_allowed = @items[i].stage is :searching and @items[i].likely.has(place)
  if not attempt(@resort.cleo, Server.decisions.look_again(@seen(i), Text(place)), is_allowed) {
    return
  }

  _ = @items[i].tried.swap_remove(place)
  for _, edit searcher in @searchers {
    if searcher.place == place { searcher.looking.retain(it => it != i) }
  }
}

type Rewording = untouched | corrected | changed

fn World.edit_report(
  edit self,
  i: Int,
  likely: List<Text>,
  was_just_seen: Bool,
  rewording: Rewording,
) {
  if @items[i].stage is :withdrawn | :not_found { return }
  was = @resort.cleo.send(Server.reports.entry(i + 1))
  var edited = copy was
  edited.report.place_ids = likely
  edited.owner.notes += "s"  // so that there's always something to save
  if rewording is not :untouched { edited.report.description += "s" }

  // The server's time is in whole milliseconds, so the test's own can be just ahead of it.
  if was_just_seen { edited.report.last_seen = Clock.now() - 1ms }
  _ = @resort.cleo.send(
    Server.reports.update(i + 1, Edit.of(was, edited), rewording is not :changed)
  )
  expect @resort.ann.send(Server.items.one(i + 1)).history[0].text
    == @line_for_edit(@items[i], likely, was_just_seen, rewording)

  @items[i].likely = likely
  @items[i].seen = edited.report.last_seen
  if rewording is not :changed { return }
  @items[i].tried.clear()
  for _, edit searcher in @searchers {
    searcher.looking.retain(it => it != i)
    for edit find in searcher.found {
      if find.item == i { find.was_looking = false }
    }
  }
}

fn World.line_for_edit(
  self,
  item: Lost,
  likely: [Text],
  was_just_seen: Bool,
  rewording: Rewording,
) -> Text {
  var added = List<Text>(), dropped = List<Text>(), rest = List<Text>()
  for i, name in ["Pool deck", "Spa", "Beach"] {
    place = @places[i]
    match (item.likely.has(place), likely.has(place), item.has_tried(place)) {
      (false, true, _) => added.push("added {name}")
      (true, false, true) => dropped.push("dropped {name}, which had been tried")
      (true, false, false) => dropped.push("dropped {name} untried")
      else => {}
    }
  }

  match rewording {
    :untouched => {}
    :corrected => rest.push(
      "made a small correction to the name or description, so the sweeps so far were kept"
    )
    :changed => rest.push("changed what to look for, so every place needed a new search")
  }

  if was_just_seen { rest.push("moved “last seen”") }
  said = added + dropped + rest
  if said.is_empty() { "Cleo edited the report" } else { "Cleo {said.join("; ")}" }
}

fn World.check_screens(self) {
  ranked = @resort.ann.send(Server.board.current()).ranked
  counts = ranked.map(it => it.searches)
  expect counts == counts.sorted().reversed()
  for place in @places {
    is_held = @searchers.any((_, it) => it.place == place)
    shown = ranked.first_where(it => it.place.id == place)?.searches else 0
    expect shown == if is_held { 0 } else { @needy(place).size }
  }

  for who, searcher in @searchers {
    lines = @crew[who].send(Server.sweep_lists.one(searcher.sweep_id)).lines
    expect lines.filter(it => it.mark is :to_find).map(it => it.item.number - 1)
      == searcher.looking.sorted()
  }

  told = @resort.cleo.send(Server.desk.current()).exhausted.map(it => it.item.number - 1)
  for i, item in @items { expect told.has(i) == item.is_exhausted() }
}

test "the board, the lists and the desk agree with a plain model" with scenarios {
  set_time_limit(3m)
  play(() => {
    var rng = random.new(each(1, 2, 3, 4, 5, 6, 7, 8))
    resort = open_resort()
    var world = World {
      resort,
      crew: [resort.ann, resort.bo, resort.cleo],
      places: [resort.pool, resort.spa, resort.beach],
    }

    world.lose(copy world.places)
    for _ in 0..250 {
      wait(1s)
      (who, place, coin) = (rng.below(3), copy world.places[rng.below(3)], rng.below(2) == 0)
      likely = world.places.filter(it => it == place or rng.below(2) == 0)

      // Steps keep to the newest few items, so that each goes through a lot.
      i = max(0, world.items.size - 1 - rng.below(3))
      match rng.below(20) {
        0 => world.lose(likely)
        1..=6 => world.claim_place(who, place)
        7..=9 => world.end_sweep(who, is_finished: true)
        10 => world.end_sweep(who, is_finished: false)
        11 => world.find(who, i)
        12 | 13 => world.undo_last_find(who, pause: if coin { 1m } else { 3m })
        14 => world.reject_find(i)
        15 | 16 => world.close_or_reopen(i, gives_up: coin)
        17 => world.look_again(i, place)
        else =>
          world.edit_report(i, likely, was_just_seen: coin, rewording: Rewording.all[rng.below(3)])
      }

      world.check_screens()
    }
  })
}
