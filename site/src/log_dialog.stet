// Where anyone logs a thing that has been handed in.
import calls
import editing { Draft }
import icons { Icon }
import widgets/dialog
import widgets/toasts
import ../../share/kinds { ItemKind }
import ../../src/decisions { Standing }
import ../../src/items
import ../../src/shelf
import ../../src/summaries { FindSummary, ItemSummary }
import ../../src/things { NewThing }
import ./layout { Field }
import ./thing_fields { LooksFields, PlaceField }

// What the form starts with.
data Known { place_id: Text, kind: ItemKind = :other, found_at: Moment? = none }

pub view LogButton(place_id: Str = "", ...button) {
  var is_open = false

  <button type="button" on.click={@is_open = true} ...>
    <Icon name={icons.plus}/>"Log a thing"
  </button>
  if @is_open {
    <LogDialog
      known={Known { place_id }}
      on.log={announce(await Server.things.log(value))}
      on.close={@is_open = false}
    >
      <h2>"Log a thing"</h2>
    </LogDialog>
  }
}

data WrongFind { number: Int, known: Known }

// This outlasts the desk's card for the find, which goes as soon as that's turned down.
var offer: WrongFind? = none

pub fn offer_to_log(item: ItemSummary, find: FindSummary) {
  known = Known { place_id: find.place_id, kind: item.kind, found_at: find.at }
  @offer = WrongFind { number: item.number, known }
}

// Draw this once, around the screens.
pub view LogOffer() {
  if @offer is some(wrong) { <OfferLoader key={wrong.number} wrong={wrong}/> }
}

view OfferLoader(wrong: WrongFind) {
  live page = Server.items.one(wrong.number)

  if @page is some(page) {
    <OfferDialog name={page.item.name} standing={page.standing} known={wrong.known}/>
  }
}

view OfferDialog(name: Str, standing: Standing, known: Known) {
  live decision = calls.deciding_on(standing)

  <LogDialog
    known={known}
    on.log={announce(await Server.things.log_wrong_find(@decision.seen, value))}
    on.close={@offer = none}
  >
    <hgroup>
      <h2>"Put it on the shelf?"</h2>
      <p>"Someone else may be missing it. It won't be suggested for {name}."</p>
    </hgroup>
  </LogDialog>
}

fn announce(tag: Int) {
  toasts.show("Tag it H{tag}, and put it on the shelf.", kind: :success, duration: 30s)
}

view LogDialog(known: Known, children: view(), on.log: NewThing, on.close) {
  live places = Server.shelf.places()
  var draft = Draft<NewThing>.blank().preset((edit new) => {
    new.place_id.set(known.place_id)
    new.kind.set(known.kind)
    new.found_at.set(known.found_at)
  })

  <dialog.Dialog aria-label="Log a thing" on.close={on.close()}>
    <form
      edits={edit @draft}
      key={1}
      on.submit={
        await on.log(form)
        form.reset()
        await on.close()
      }
    >
      children()
      <LooksFields
        name={edit @draft.name}
        kind={edit @draft.kind}
        description={edit @draft.description}
      />
      if @places is some(places) {
        <PlaceField place_id={edit @draft.place_id} places={places}/>
      }
      <div>
        <Field label="Found at" type="datetime-local" value={edit @draft.found_at}/>
        <small class="muted">"Leave this blank if it was just now."</small>
      </div>
      <footer>
        <button type="button" on.click={on.close()}>"Cancel"</button>
        <button class="primary">"Log it"</button>
      </footer>
    </form>
  </dialog.Dialog>
}
