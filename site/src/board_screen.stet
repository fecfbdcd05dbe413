// The first screen: where to sweep next, and who is searching where.
import avatar { Avatar }
import icons { Icon }
import ../../src/account
import ../../src/board { RankedPlace, Underway }
import ./claim_button { ClaimButton }
import ./labels { Ago, RunningLongBadge }
import ./pictures { ItemIcon, PlaceIcon, PlacePicture }
import ./shell { Shell }

view BoardScreen() at "/" in Shell {
  live me = await Server.account.me()
  live now = await Server.board.current()
  live mine = @now.underway.first_where(it => it.is_mine)
  live has_places = @now.ranked.size + @now.underway.size + @now.clear.size > 0

  <title>"Search board"</title>
  <header>
    <hgroup>
      <h1>"Search board"</h1><p>"The place where one sweep helps the most is at the top."</p>
    </hgroup>
    if @me.is_clerk {
      <a class="button" href="/report"><Icon name={icons.plus}/>"Report an item"</a>
    }
  </header>
  if @mine is some(mine) { <OwnSweepBanner mine={mine}/> }
  <div class="with-aside">
    if not @has_places {
      <NoPlaces is_clerk={@me.is_clerk}/>
    } else if @now.ranked.is_empty() {
      <p class="empty"><Icon name={icons.sun}/>"No place is waiting for a sweep."</p>
    } else {
      <ol class="ranking" aria-label="Places to sweep">
        for i, ranked in @now.ranked key ranked.place.id {
          <RankedCard ranked={ranked} is_first={i == 0} may_claim={@mine is none}/>
        }
      </ol>
    }
    <aside class="stack">
      <h2>"Being searched"</h2>
      if @now.underway.is_empty() { <p class="muted">"Nobody is out searching."</p> }
      <ul class="list underway">
        for it in @now.underway key it.sweep.id { <UnderwayRow underway={it}/> }
      </ul>
      if not @now.clear.is_empty() {
        <h2>"Nothing to look for"</h2>
        <ul class="chips clear">
          for place in @now.clear { <li><PlaceIcon kind={place.kind}/>{place.name}</li> }
        </ul>
      }
    </aside>
  </div>
}

view NoPlaces(is_clerk: Bool) {
  <div class="empty">
    <Icon name={icons.map_pin}/>
    <p>"The resort's places haven't been listed yet."</p>
    if is_clerk { <a class="button primary" href="/places">"Add places"</a> }
  </div>
}

view OwnSweepBanner(mine: Underway) {
  <div class="own-sweep">
    <PlacePicture kind={mine.sweep.place.kind}/>
    <div>
      <strong>"You're searching {mine.sweep.place.name}"</strong>
      <small>"{mine.to_find.with_noun("item", "items")} to look for"</small>
    </div>
    <a class="button primary" href="/sweeps/{mine.sweep.id}">"Open my list"</a>
  </div>
}

view RankedCard(ranked: RankedPlace, is_first: Bool, may_claim: Bool) {
  live place = ranked.place
  live hidden_count = ranked.searches - ranked.preview.size

  <li class="card">
    <p class="searches">
      <strong>"{ranked.searches}"</strong>
      if ranked.searches == 1 { " search" } else { " searches" }
    </p>
    <hgroup>
      <h2><PlaceIcon kind={@place.kind}/>{@place.name}</h2>
      if ranked.last_hopes > 0 {
        <p class="last-hope">
          "The last place to try for {ranked.last_hopes.with_noun("item", "items")}"
        </p>
      }
      if ranked.last_swept is some(at) { <p class="last-swept">"Last swept " <Ago at={at}/></p> }
    </hgroup>
    if may_claim {
      <ClaimButton place_id={@place.id} class.primary={is_first} aria-label="Claim {@place.name}">
        "Claim"
      </ClaimButton>
    }
    <ul class="chips">
      for item in ranked.preview {
        <li class.urgent={item.is_urgent}>
          <a href="/items/{item.number}">
            <ItemIcon kind={item.kind}/>
            {item.name}
            if item.is_urgent { <b>" Urgent"</b> }
          </a>
        </li>
      }
      if @hidden_count > 0 { <li>"{@hidden_count} more"</li> }
    </ul>
  </li>
}

view UnderwayRow(underway: Underway) {
  live sweep = underway.sweep

  <li>
    <Avatar name={@sweep.searcher}/>
    <div>
      <a href="/sweeps/{@sweep.id}"><strong>{@sweep.place.name}</strong></a>
      <small>
        "{@sweep.searcher}, "
        if @sweep.was_handed_over { "took over " } else { "started " }
        <Ago at={@sweep.held_since}/>
      </small>
      <small class="counts">
        "{underway.to_find} on the list"
        if underway.later > 0 { ", {underway.later} for the next sweep" }
      </small>
      <RunningLongBadge sweep={@sweep}/>
    </div>
  </li>
}
