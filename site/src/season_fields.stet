// The fields that describe a season.
import editing { Draft }
import text_search
import widgets/combobox { Combobox }
import ../../share/terms { Terms }
import ../../src/seasons { Details }
import ./layout { Field }

pub view SeasonFields(
  edit draft: Draft<Details>,
  zones: List<Text>,
  are_terms_fixed: Bool = false,
) {
  <Field label="Name" value={edit @draft.name} placeholder="Wheat harvest 2027" required/>
  <label>
    "Note to dealers"
    <textarea
      value={edit @draft.note}
      placeholder="The hotline's hours, and when you plan to close scoring"
    ></textarea>
  </label>
  if are_terms_fixed {
    <p class="muted">"Scoring has opened, so the rest is fixed."</p>
  }
  <fieldset class="stack bare" disabled={are_terms_fixed}>
    <TermsFields terms={edit @draft.terms} zones={zones}/>
  </fieldset>
}

view TermsFields(edit terms: Draft<Terms>, zones: List<Text>) {
  <div class="pair">
    <Field label="First night" type="date" value={edit @terms.first_night} required/>
    <Field label="Last night" type="date" value={edit @terms.last_night} required/>
  </div>
  <ZoneField zone={edit @terms.zone} zones={zones}/>
  <div class="pair">
    <Field
      label="Points for each dealer"
      hint="To spread over the nights they'd avoid."
      inputmode="numeric"
      value={edit @terms.points}
      required
    />
    <Field
      label="Base credit"
      hint="What a night is worth with no points on it."
      inputmode="numeric"
      value={edit @terms.base_credit}
      required
    />
  </div>
}

view ZoneField(edit zone: Draft<Text>, zones: List<Text>) {
  live typed = @zone.text().replace(" ", "_")

  <div>
    <label>
      "Time zone"
      <Combobox
        text={@zone.text()}
        options={zones.filter(name => text_search.contains(name, @typed))}
        form-part={edit @zone}
        on.input={@zone.set(value)}
        on.pick={@zone.set(value)}
      >
        view row(name) { {name} }
      </Combobox>
    </label>
    <small class="hint">"A night is over at 6 the next morning, in this zone."</small>
  </div>
}
