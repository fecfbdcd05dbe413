// Small labels that several screens use.
import locale
import widgets/relative_time { RelativeTime }
import ../../share/stage { Badged }
import ../../src/summaries { FindSummary, ItemSummary, SweepSummary, ThingSummary }

// An item's stage, or a thing's.
pub view StageBadge<S: Badged>(stage: S) {
  <span class="badge stage {stage.tone()}">{stage.label()}</span>
}

// Nothing is urgent once the report has been closed.
pub view UrgentBadge(item: ItemSummary) {
  if item.is_urgent and item.stage is :searching | :exhausted | :found {
    <span class="badge danger">"Urgent"</span>
  }
}

pub view Ago(at: Moment) { <RelativeTime at={at} is_past={true}/> }

pub view NumberAndLastSeen(item: ItemSummary) {
  <small class="muted">"#{item.number} · Last seen " <Ago at={item.last_seen}/></small>
}

pub view FindText(find: FindSummary) {
  if find.tag is some(tag) {
    <a class="tag" href="/shelf/{tag}">"H{tag}"</a>
    ", from " <bdi>{find.place}</bdi> ", matched by " <bdi>{find.finder}</bdi> " "
  } else {
    "Found by " <bdi>{find.finder}</bdi> " in " <bdi>{find.place}</bdi> " "
  }
  <Ago at={find.at}/>
  if not find.spot.is_blank() { ": “{find.spot}”" }
}

pub view ThingLines(thing: ThingSummary) {
  <p><a href="/shelf/{thing.tag}"><strong>"H{thing.tag} " <bdi>{thing.name}</bdi></strong></a></p>
  if not thing.description.is_blank() { <p class="description">{thing.description}</p> }
  <small class="muted">
    "Found in " <bdi>{thing.place}</bdi> ", {locale.date_time(thing.found_at)}"
  </small>
}

// After this long, a searcher may have forgotten that they hold the place.
const long_sweep = 1h

pub view RunningLongBadge(sweep: SweepSummary) {
  var now = Clock.now()

  task keep_time {
    loop {
      await sleep(30s)
      @now = Clock.now()
    }
  }

  if sweep.end is none and @now - sweep.held_since >= long_sweep {
    <span class="badge warning">"Running long"</span>
  }
}
