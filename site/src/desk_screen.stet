// The clerk's desk: the items that are waiting for a decision, and what the searchers have said.
import icons { Icon }
import locale
import ../../src/desk { DeskItem, LatestSweep }
import ../../src/item { Owner }
import ../../src/summaries { ItemSummary, LikelyPlace }
import ./as_typed { AsTyped }
import ./decision_buttons { DecisionButtons }
import ./labels { Ago, FindText, NumberAndLastSeen, StageBadge, UrgentBadge }
import ./pictures { ItemPicture }
import ./shell { Shell }

view DeskScreen() at "/desk" in Shell {
  live now = await Server.desk.current()

  <title>"Lost property desk"</title>
  <header>
    <h1>"Lost property desk"</h1>
    <a class="button primary" href="/report"><Icon name={icons.plus}/>"Report an item"</a>
  </header>
  <dl class="stats tallies">
    <div><dt>"Still searching"</dt><dd>"{@now.searching}"</dd></div>
    <div><dt>"Every place tried"</dt><dd>"{@now.exhausted.size}"</dd></div>
    <div><dt>"Waiting for the owner"</dt><dd>"{@now.found.size}"</dd></div>
  </dl>
  <div class="with-aside">
    <div class="stack">
      if not @now.suggested.is_empty() { <SuggestedList items={@now.suggested}/> }
      <hgroup>
        <h2>"Every likely place has been tried"</h2>
        <p>"Ask the owner where else they went, or tell them that it hasn't turned up."</p>
      </hgroup>
      <DeskList class="exhausted" items={@now.exhausted} empty="No search has run out of places."/>
      <hgroup><h2>"Found"</h2><p>"Let the owner know, and check that it's theirs."</p></hgroup>
      <DeskList class="found" items={@now.found} empty="Nothing is waiting to be collected."/>
    </div>
    <aside class="stack">
      <h2>"Latest sweeps"</h2>
      if @now.latest_sweeps.is_empty() { <p class="muted">"No sweep has ended yet."</p> }
      <ul class="list latest">
        for latest in @now.latest_sweeps key latest.sweep.id { <LatestSweepRow latest={latest}/> }
      </ul>
    </aside>
  </div>
}

view SuggestedList(items: [ItemSummary]) {
  <hgroup><h2>"May be on the shelf"</h2><p>"Match each suggestion, or rule it out."</p></hgroup>
  <ul class="item-cards suggested">
    for item in items {
      <li class="card">
        <ItemPicture kind={item.kind}/>
        <div>
          <p class="row">
            <strong>{item.name}</strong><StageBadge stage={item.stage}/><UrgentBadge item={item}/>
          </p>
          <NumberAndLastSeen item={item}/>
        </div>
        <div class="row">
          <a
            class="button"
            href="/items/{item.number}"
            aria-label="See suggestions for {item.name}"
          >
            "See suggestions"
          </a>
        </div>
      </li>
    }
  </ul>
}

view DeskList(items: [DeskItem], empty: Str, ...div) {
  <div ...>
    if items.is_empty() { <p class="nothing">{empty}</p> }
    <ul class="item-cards">
      for it in items key it.item.number { <DeskCard waiting={it}/> }
    </ul>
  </div>
}

view DeskCard(waiting: DeskItem) {
  live item = waiting.item

  <li class="card">
    <ItemPicture kind={@item.kind}/>
    <div>
      <p class="row">
        <a href="/items/{@item.number}"><strong>{@item.name}</strong></a><UrgentBadge item={@item}/>
      </p>
      <p class="outcome">
        if waiting.find is some(find) {
          <FindText find={find}/>
        } else {
          "Not in {locale.list(waiting.places.map(it => copy it.place.name), :disjunction)}"
        }
      </p>
      if waiting.find is none {
        for likely in waiting.places key likely.place.id { <SearcherNote likely={likely}/> }
      }
      if waiting.has_suggestion {
        <p class="warning">"Check the shelf first, since it may be there."</p>
      }
      if waiting.owner is some(owner) {
        <small class="muted">"#{@item.number} · " <HowToReach owner={owner}/></small>
      }
    </div>
    <div class="row">
      if waiting.find is none {
        <a
          class="button"
          href="/items/{@item.number}/edit"
          aria-label="Add places for {@item.name}"
        >
          "Add places"
        </a>
      }
      <DecisionButtons standing={waiting.standing} item={@item} find={waiting.find}/>
    </div>
  </li>
}

// A note such as "The sauna was locked" may be a reason to look again.
view SearcherNote(likely: LikelyPlace) {
  if likely.progress is :tried(sweep) and sweep.end is some(end) and not end.note.is_blank() {
    <p class="searcher-note">
      <bdi>{sweep.searcher}</bdi> ", in " <bdi>{likely.place.name}</bdi> ": “{end.note}”"
    </p>
  }
}

view HowToReach(owner: Owner) {
  <bdi>{owner.name}</bdi>
  if not owner.room.is_blank() { " · Room " <AsTyped text={owner.room}/> }
  if not owner.contact.is_blank() { " · " <AsTyped text={owner.contact}/> }
}

view LatestSweepRow(latest: LatestSweep) {
  end = latest.sweep.end else return

  <li>
    <div>
      <a href="/sweeps/{latest.sweep.id}"><strong>{latest.sweep.place.name}</strong></a>
      <small><bdi>{latest.sweep.searcher}</bdi> ", " <Ago at={end.at}/></small>
      <small class="counts">
        "{latest.listed} on the list, {latest.found} found"
        if end.outcome is not :finished { ", unfinished" }
      </small>
      if not end.note.is_blank() { <p class="description">"“{end.note}”"</p> }
    </div>
  </li>
}
