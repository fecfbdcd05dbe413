// The fields that logging a thing and editing one share.
import editing { Draft }
import ../../share/kinds { ItemKind }
import ../../src/place { Note }
import ../../src/summaries { PlaceSummary }
import ../../src/thing { ThingName }
import ./kind_field { KindField }
import ./layout { Field }

pub view LooksFields(
  edit name: Draft<ThingName>,
  edit kind: Draft<ItemKind>,
  edit description: Draft<Note>,
) {
  <div class="field-pair">
    <Field label="Thing" value={edit @name} placeholder="Sun hat" required autocomplete="off"/>
    <KindField kind={edit @kind}/>
  </div>
  <div>
    <label>
      "What it looks like"
      <textarea value={edit @description} placeholder="Color, size, brand and any marks"></textarea>
    </label>
    <small class="muted">"Everyone can read this, so leave out whose it is."</small>
  </div>
}

pub view PlaceField(edit place_id: Draft<Text>, places: [PlaceSummary]) {
  <div>
    <label>
      "Found in"
      <select value={edit @place_id} required>
        <option value="">"Choose a place"</option>
        for place in places { <option value={place.id}>{place.name}</option> }
      </select>
    </label>
  </div>
}
