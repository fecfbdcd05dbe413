// One item, and where it has been looked for.
import calls
import icons { Icon }
import locale
import ../../src/account
import ../../src/decisions { Standing }
import ../../src/item { Owner }
import ../../src/items
import ../../src/summaries { LikelyPlace }
import ./as_typed { AsTyped }
import ./decision_buttons { DecisionButtons }
import ./find_dialog { FindDialog }
import ./history_list { History }
import ./labels { Ago, FindText, StageBadge, UrgentBadge }
import ./matching { MatchDialog }
import ./pictures { ItemPicture, PlacePicture }
import ./shell { Shell }
import ./suggestion_lists { SuggestedThings }

view ItemScreen(number: Int) at "/items/{number}" in Shell {
  live me = await Server.account.me()
  live page = await Server.items.one(number)
  live item = @page.item
  live tried = @page.places.count(likely => likely.progress is :tried(_) | :found_here)
  live is_missing = @item.stage is :searching | :exhausted
  var is_reporting_find = false
  var is_matching = false

  <title>"#{number} {@item.name}"</title>
  <header class="titled">
    <ItemPicture kind={@item.kind}/>
    <hgroup>
      <h1>{@item.name} <StageBadge stage={@item.stage}/><UrgentBadge item={@item}/></h1>
      <p>"#{number} · Last seen {locale.date_time(@item.last_seen)}"</p>
    </hgroup>
    <div class="row actions">
      if @is_missing {
        <button on.click={@is_reporting_find = true}>
          <Icon name={icons.search_check}/>"It's been found"
        </button>
      }
      if @me.is_clerk {
        if @is_missing or @item.stage is :not_found {
          <button on.click={@is_matching = true}>"Match a thing"</button>
        }
        if @is_missing or @item.stage is :found {
          <a class="button" href="/items/{number}/edit"><Icon name={icons.pencil}/>"Edit"</a>
        }
        <DecisionButtons standing={@page.standing} item={@item} find={@page.find}/>
      }
    </div>
  </header>
  if @is_reporting_find {
    <FindDialog item={@item} places={@page.all_places} on.close={@is_reporting_find = false}/>
  }
  if @is_matching {
    <MatchDialog report={@page.standing} name={@item.name} on.close={@is_matching = false}/>
  }
  if not @item.description.is_blank() { <p class="description">{@item.description}</p> }
  if @page.find is some(find) {
    <p class="alert success find"><span><FindText find={find}/></span></p>
  }
  <div class="with-aside">
    <div class="stack">
      if not @page.suggestions.is_empty() {
        <SuggestedThings report={@page.standing} suggestions={@page.suggestions}/>
      }
      <h2>"Likely places" <small class="muted">"{@tried} of {@page.places.size} tried"</small></h2>
      <ul class="list likely-places">
        for likely in @page.places key likely.place.id {
          <LikelyPlaceRow
            likely={likely}
            standing={@page.standing}
            may_repeat={@me.is_clerk and @is_missing}
          />
        }
      </ul>
      <History stories={@page.history}/>
    </div>
    if @page.owner is some(owner) { <OwnerCard owner={owner}/> }
  </div>
}

view LikelyPlaceRow(likely: LikelyPlace, standing: Standing, may_repeat: Bool) {
  live decision = calls.deciding_on(standing)

  <li>
    <PlacePicture kind={likely.place.kind}/>
    <div>
      <strong>{likely.place.name}</strong>
      <small>
        match likely.progress {
          :untried => "Not searched"
          :found_here => "Found here"
          :left_out(sweep) => "Needs the next sweep, since {sweep.searcher}'s doesn't cover it"
          :being_searched(sweep) => "{sweep.searcher} is searching now"
          :tried(sweep) => {
            "Searched by " <bdi>{sweep.searcher}</bdi> " "
            <Ago at={sweep.end?.at else sweep.held_since}/>
          }
        }
      </small>
    </div>
    if may_repeat and likely.progress is :tried(_) {
      <button
        class="ghost small"
        aria-label="Look again in {likely.place.name}"
        on.click={await Server.decisions.look_again(@decision.seen, likely.place.id)}
      >
        "Look again"
      </button>
    }
    match likely.progress {
      :tried(_) => <span class="badge" class.wide-only={may_repeat}>
        <Icon name={icons.x}/>"Not there"
      </span>
      :being_searched(_) => <span class="badge primary">
        <Icon name={icons.search}/>"Searching"
      </span>
      :found_here => <span class="badge success"><Icon name={icons.check}/>"Found"</span>
      :untried | :left_out(_) => {}
    }
  </li>
}

view OwnerCard(owner: Owner) {
  <aside class="card stack owner">
    <h2>"Owner" <small class="muted"><Icon name={icons.lock}/>"Clerks only"</small></h2>
    <dl>
      <div><dt>"Name"</dt><dd>{owner.name}</dd></div>
      for (label, text) in [("Room", owner.room), ("Contact", owner.contact)] key label {
        if not text.is_blank() {
          <div><dt>{label}</dt><dd><AsTyped text={text}/></dd></div>
        }
      }
      if not owner.notes.is_blank() { <div><dt>"Notes"</dt><dd>{owner.notes}</dd></div> }
    </dl>
  </aside>
}
