// What a clerk is shown of the things that may be an item, and of the items that a thing may be.
import calls
import icons { Icon }
import locale
import ../../share/kinds { ItemKind }
import ../../src/decisions { Standing }
import ../../src/items { SuggestedThing }
import ../../src/rulings
import ../../src/shelf { SuggestedReport }
import ../../src/suggestions { Signs }
import ../../src/things { ThingStanding }
import ./labels { StageBadge, ThingLines }
import ./matching { MatchButton }
import ./pictures { ItemPicture }

pub view SuggestedThings(report: Standing, suggestions: [SuggestedThing]) {
  <Suggestions
    title="It may be on the shelf"
    reports={[report]}
    things={suggestions.map(it => it.standing)}
  >
    for it in suggestions key it.thing.tag {
      <Card kind={it.thing.kind} signs={it.signs} report={report} thing={it.standing}>
        <ThingLines thing={it.thing}/>
      </Card>
    }
  </Suggestions>
}

pub view SuggestedReports(thing: ThingStanding, suggestions: [SuggestedReport]) {
  <Suggestions
    title="It may have been reported"
    reports={suggestions.map(it => it.standing)}
    things={[thing]}
  >
    for it in suggestions key it.item.number {
      <Card kind={it.item.kind} signs={it.signs} report={it.standing} thing={thing}>
        <p class="row">
          <a href="/items/{it.item.number}">
            <strong>"#{it.item.number} " <bdi>{it.item.name}</bdi></strong>
          </a>
          <StageBadge stage={it.item.stage}/>
        </p>
        if not it.item.description.is_blank() { <p class="description">{it.item.description}</p> }
        <small class="muted">"Last seen {locale.date_time(it.item.last_seen)}"</small>
      </Card>
    }
  </Suggestions>
}

view Suggestions(
  title: Str,
  reports: List<Standing>,
  things: List<ThingStanding>,
  children: view(),
) {
  <div class="stack suggestions">
    <div class="row">
      <h2>{title} <small class="muted"><Icon name={icons.lock}/>"Clerks only"</small></h2>
      <RuleOutButton class="ghost small end" reports={reports} things={things}>
        "Rule out all"
      </RuleOutButton>
    </div>
    <ul class="item-cards">children()</ul>
  </div>
}

view Card(kind: ItemKind, signs: Signs, report: Standing, thing: ThingStanding, children: view()) {
  <li class="card">
    <ItemPicture kind={kind}/>
    <div>
      children()
      <ul class="chips">
        if signs.is_same_kind { <li>"Same kind"</li> }
        if signs.shares_a_word { <li>"Similar name"</li> }
        if signs.is_likely_place { <li>"Likely place"</li> }
      </ul>
    </div>
    <div class="row">
      <RuleOutButton
        class="ghost"
        aria-label="Rule out H{thing.tag} for #{report.number}"
        reports={[report]}
        things={[thing]}
      >
        "Rule out"
      </RuleOutButton>
      <MatchButton report={report} thing={thing}/>
    </div>
  </li>
}

view RuleOutButton(
  reports: List<Standing>,
  things: List<ThingStanding>,
  children: view(),
  ...button,
) {
  live on_reports = calls.deciding_on(reports)
  live on_things = calls.deciding_on(things)

  <button on.click={await Server.rulings.rule_out(@on_reports.seen, @on_things.seen)} ...>
    children()
  </button>
}
