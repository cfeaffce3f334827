// The forms for a cleanup.
import editing { Draft }
import text_search
import widgets/combobox { MultiSelect, Option }
import ../../share/details { CleanupDetails, Removal }
import ../../share/payback
import ../../src/board { Board }
import ../../src/cleanups { Cleanup }
import ../../src/spots { Spot }
import ./form_parts { Field, FormButtons, FormDialog }
import ./words

pub view ProposeDialog(known: List<Spot>, shown: Board, on.propose, on.close) {
  var draft = Draft<CleanupDetails>.blank()

  <FormDialog title="New cleanup" on.close={on.close()}>
    <form
      edits={edit @draft}
      key="new"
      on.submit={
        _ = await Server.cleanups.propose(form)
        on.propose()
      }
    >
      <CleanupFields cleanup={edit @draft} known={known} shown={shown}/>
      <FormButtons accept="Propose it" on.cancel={on.close()}/>
    </form>
  </FormDialog>
}

pub view EditCleanupDialog(cleanup: Cleanup, known: List<Spot>, shown: Board, on.close) {
  var draft = Draft.of(cleanup.details)

  <FormDialog title="Edit a cleanup" on.close={on.close()}>
    <form
      edits={edit @draft}
      key={cleanup.id}
      on.submit={
        await Server.cleanups.update(cleanup.id, form)
        on.close()
      }
    >
      <CleanupFields cleanup={edit @draft} known={known} shown={shown}/>
      <FormButtons accept="Save" on.cancel={on.close()}/>
    </form>
  </FormDialog>
}

view CleanupFields(edit cleanup: Draft<CleanupDetails>, known: List<Spot>, shown: Board) {
  live chosen_ids = @cleanup.spots.filter_map(it => it.spot_id.value())

  // A spot that stays chosen keeps what was typed for it.
  fn choose(ids: [Text]) {
    @cleanup.spots.retain(it => ids.has(it.spot_id.text()))
    for spot_id in ids.filter(id => not @chosen_ids.has(id)) {
      @cleanup.spots.add().set(Removal { spot_id, percent: 100 })
    }
  }

  <Field
    label="Name"
    value={edit @cleanup.name}
    placeholder="Cache the build's dependencies"
    required
    autofocus
    autocomplete="off"
  />
  <Field
    label="Cost in hours"
    value={edit @cleanup.hours}
    inputmode="decimal"
    required
    autocomplete="off"
  />
  <div class="spot-picker" form-part={edit @cleanup.spots}>
    <SpotPicker known={known} chosen_ids={@chosen_ids} on.change={choose(value)}/>
  </div>
  for i, removal in @cleanup.spots {
    <Field
      label="Percentage of {name_of(removal.spot_id.text(), known)} that it removes"
      value={edit @cleanup.spots[i].percent}
      inputmode="numeric"
      autocomplete="off"
    />
  }
  <div>
    <label>
      "What's involved (optional)" <textarea value={edit @cleanup.description}></textarea>
    </label>
  </div>
  <p class="preview" role="status">
    if @cleanup.value() is some(details) { {preview(details, shown)} }
  </p>
}

fn preview(details: CleanupDetails, shown: Board) -> Text {
  estimate = payback.estimate([details], shown.left_for_proposals, shown.weeks)
  if estimate.saved == 0 { return "For now, it would save nothing." }
  "It would save {words.per_week(estimate.saved, estimate.weeks)} a week, and pay back in {words.payback_time(estimate)}."
}

view SpotPicker(known: List<Spot>, chosen_ids: List<Text>, on.change: List<Text>) {
  var search = ""
  live offered = known.filter(it => it.is_open and text_search.contains(it.details.name, @search))

  <label for="removed-spots">"Trouble spots that it removes"</label>
  <MultiSelect
    id="removed-spots"
    chosen={chosen_ids.map(id => option_for(id, known))}
    options={@offered.map(spot => option_for(spot.id, known))}
    no_options="No open spot matches."
    on.search={@search = value}
    on.change={on.change(value.map(option => option.value))}
  />
}

fn option_for(id: Text, known: [Spot]) -> Option { Option { value: id, label: name_of(id, known) } }

fn name_of(id: Str, known: [Spot]) -> Text {
  known.first_where(it => it.id == id)?.details.name else "A deleted spot"
}
