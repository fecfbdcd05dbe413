import widgets/dialog
import widgets/toasts
import ../../src/finds
import ../../src/summaries { ItemSummary, PlaceSummary }
import ./layout { Field }

// Asks where an item was found. If there's just one of `places`, it only asks for the spot. Its
// finder is holding the item, so draw this where nobody else's change can take it away.
pub view FindDialog(item: ItemSummary, places: [PlaceSummary], on.close) {
  <dialog.Dialog aria-label="Report a find" on.close={on.close()}>
    // allow(unchecked-edit): A find is new, so this form replaces nothing.
    <form
      on.submit={
        await Server.finds.report(item.number, form)
        toasts.show("Well spotted! Take it to the desk, tagged #{item.number}.", kind: :success)
        on.close()
      }
    >
      <hgroup><h2>"Found: {item.name}"</h2><p>"Everyone else will stop looking for it."</p></hgroup>
      if places is [only] {
        <input type="hidden" name="place_id" value={only.id}/>
      } else {
        <div>
          <label>
            "Place"
            <select name="place_id" required>
              <option value="">"Choose a place"</option>
              for place in places { <option value={place.id}>{place.name}</option> }
            </select>
          </label>
        </div>
      }
      <Field label="Where exactly?" name="spot" placeholder="Under lounger 12" autocomplete="off"/>
      <footer>
        <button type="button" on.click={on.close()}>"Cancel"</button>
        <button class="primary">"Report found"</button>
      </footer>
    </form>
  </dialog.Dialog>
}
