// What a clerk is shown of the things that may be an item, and of the items that a thing may be.
import icons { Icon }
import locale
import ../../share/kinds { ItemKind }
import ../../src/items { SuggestedThing }
import ../../src/shelf { SuggestedReport }
import ../../src/suggestions { Signs }
import ./labels { StageBadge }
import ./pictures { ItemPicture }

pub view SuggestedThings(suggestions: [SuggestedThing]) {
  <Suggestions title="It may be on the shelf">
    for it in suggestions key it.thing.tag {
      <Card kind={it.thing.kind} description={it.thing.description} signs={it.signs}>
        <p>
          <a href="/shelf/{it.thing.tag}"><strong>"H{it.thing.tag} {it.thing.name}"</strong></a>
        </p>
        <small class="muted">
          "Found in {it.thing.place}, {locale.date_time(it.thing.found_at)}"
        </small>
      </Card>
    }
  </Suggestions>
}

pub view SuggestedReports(suggestions: [SuggestedReport]) {
  <Suggestions title="It may have been reported">
    for it in suggestions key it.item.number {
      <Card kind={it.item.kind} description={it.item.description} signs={it.signs}>
        <p class="row">
          <a href="/items/{it.item.number}"><strong>"#{it.item.number} {it.item.name}"</strong></a>
          <StageBadge stage={it.item.stage}/>
        </p>
        <small class="muted">"Last seen {locale.date_time(it.item.last_seen)}"</small>
      </Card>
    }
  </Suggestions>
}

view Suggestions(title: Str, children: view()) {
  <div class="stack suggestions">
    <h2>{title} <small class="muted"><Icon name={icons.lock}/>"Clerks only"</small></h2>
    <ul class="item-cards">children()</ul>
  </div>
}

view Card(kind: ItemKind, description: Str, signs: Signs, children: view()) {
  <li class="card">
    <ItemPicture kind={kind}/>
    <div>
      children()
      if not description.is_blank() { <p class="description">{description}</p> }
      <ul class="chips">
        if signs.is_same_kind { <li>"Same kind"</li> }
        if signs.shares_a_word { <li>"Similar name"</li> }
        if signs.is_likely_place { <li>"Likely place"</li> }
      </ul>
    </div>
  </li>
}
