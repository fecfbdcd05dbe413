// The fields of the clerk's form for a missing item.
import editing { Draft }
import ../../src/item { Owner, Report }
import ../../src/places { ListedPlace }
import ./kind_field { KindField }
import ./layout { Field }
import ./pictures { PlaceIcon }

pub view ItemFields(edit report: Draft<Report>) {
  <div class="card stack">
    <h2>"What's missing"</h2>
    <div class="field-pair">
      <Field
        label="Item"
        value={edit @report.name}
        placeholder="Straw sun hat"
        required
        autocomplete="off"
        autofocus
      />
      <KindField kind={edit @report.kind}/>
    </div>
    <div>
      <label>
        "What it looks like"
        <textarea
          value={edit @report.description}
          placeholder="Color, size, brand and any marks"
        ></textarea>
      </label>
    </div>
    <label>
      <input type="checkbox" checked={edit @report.is_urgent}/>
      "Urgent, such as medicine or a passport"
    </label>
  </div>
}

// Every place is shown, so that the clerk can jog the owner's memory by reading them out.
pub view WhereFields(edit report: Draft<Report>, places: [ListedPlace]) {
  <div class="card stack">
    <h2>"When and where"</h2>
    <div class="row last-seen">
      <Field label="Last seen" type="datetime-local" value={edit @report.last_seen} required/>
      for (label, ago) in shortcuts key label {
        <button
          type="button"
          class="small"
          on.click={@report.last_seen.set(whole_minute(Clock.now() - ago))}
        >
          {label}
        </button>
      }
    </div>
    <fieldset name="report.place_ids">
      <legend>"Places the owner visited"</legend>
      <div class="place-choices">
        for place in places {
          <label>
            <input type="checkbox" value={place.id} checked={edit @report.place_ids}/>
            <PlaceIcon kind={place.details.kind}/>
            {place.details.name}
          </label>
        }
      </div>
    </fieldset>
  </div>
}

const shortcuts: List<(Text, Duration)> = [
  ("An hour ago", 1h),
  ("3 hours ago", 3h),
  ("A day ago", 24h),
]

// The field has no room for seconds.
fn whole_minute(at: Moment) -> Moment { at - Duration.from_ms(at.ms().floor_mod(60_000)) }

pub view OwnerFields(edit owner: Draft<Owner>) {
  <div class="card stack">
    <hgroup><h2>"Whose it is"</h2><p>"Attendants can't see this part."</p></hgroup>
    <Field label="Owner" value={edit @owner.name} required autocomplete="off"/>
    <div class="field-pair">
      <Field label="Phone or email" value={edit @owner.contact} autocomplete="off"/>
      <Field label="Room" value={edit @owner.room} autocomplete="off"/>
    </div>
    <div>
      <label>
        "Private notes"
        <textarea
          value={edit @owner.notes}
          placeholder="When they leave, or what only the owner would know"
        ></textarea>
      </label>
    </div>
  </div>
}
