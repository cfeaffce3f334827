// The forms for a cleanup.
import editing { Draft }
import text_search
import widgets/combobox { MultiSelect, Option }
import ../../share/details { CleanupDetails }
import ../../share/payback
import ../../src/board { Board }
import ../../src/cleanups { Cleanup }
import ../../src/spots { Spot }
import ./form_parts { Field, FormButtons, FormDialog }
import ./words

pub view ProposeDialog(known: List<Spot>, shown: Board, on.propose, on.close) {
  var draft = Draft<CleanupDetails>.blank()

  <FormDialog title="New cleanup" on.close={on.close()}>
    <form
      edits={edit @draft}
      key="new"
      on.submit={
        _ = await Server.cleanups.propose(form)
        on.propose()
      }
    >
      <CleanupFields cleanup={edit @draft} known={known} shown={shown}/>
      <FormButtons accept="Propose it" on.cancel={on.close()}/>
    </form>
  </FormDialog>
}

pub view EditCleanupDialog(cleanup: Cleanup, known: List<Spot>, shown: Board, on.close) {
  var draft = Draft.of(cleanup.details)

  <FormDialog title="Edit a cleanup" on.close={on.close()}>
    <form
      edits={edit @draft}
      key={cleanup.id}
      on.submit={
        await Server.cleanups.update(cleanup.id, form)
        on.close()
      }
    >
      <CleanupFields cleanup={edit @draft} known={known} shown={shown}/>
      <FormButtons accept="Save" on.cancel={on.close()}/>
    </form>
  </FormDialog>
}

view CleanupFields(edit cleanup: Draft<CleanupDetails>, known: List<Spot>, shown: Board) {
  <Field
    label="Name"
    value={edit @cleanup.name}
    placeholder="Cache the build's dependencies"
    required
    autofocus
    autocomplete="off"
  />
  <Field
    label="Cost in hours"
    value={edit @cleanup.hours}
    inputmode="decimal"
    required
    autocomplete="off"
  />
  <div class="spot-picker" form-part={edit @cleanup.spot_ids}>
    <SpotPicker
      known={known}
      chosen_ids={@cleanup.spot_ids.filter_map(id => id.value())}
      on.change={
        @cleanup.spot_ids.clear()
        for id in value { @cleanup.spot_ids.add().set(id) }
      }
    />
  </div>
  <div>
    <label>
      "What's involved (optional)" <textarea value={edit @cleanup.description}></textarea>
    </label>
  </div>
  <p class="preview" role="status">
    if @cleanup.value() is some(details) { {preview(details, shown)} }
  </p>
}

fn preview(details: CleanupDetails, shown: Board) -> Text {
  estimate = payback.estimate([details], shown.unclaimed, shown.weeks)
  if estimate.saved == 0 { return "For now, it would save nothing." }
  "It would save {words.per_week(estimate.saved, estimate.weeks)} a week, and pay back in {words.payback_time(estimate)}."
}

view SpotPicker(known: List<Spot>, chosen_ids: List<Text>, on.change: List<Text>) {
  var search = ""
  live offered = known.filter(it => it.is_open and text_search.contains(it.details.name, @search))

  <label for="removed-spots">"Trouble spots that it removes"</label>
  <MultiSelect
    id="removed-spots"
    chosen={chosen_ids.map(id => option_for(id, known))}
    options={@offered.map(spot => option_for(spot.id, known))}
    no_options="No open spot matches."
    on.search={@search = value}
    on.change={on.change(value.map(option => option.value))}
  />
}

fn option_for(id: Text, known: [Spot]) -> Option {
  Option {
    value: id,
    label: known.first_where(it => it.id == id)?.details.name else "A deleted spot",
  }
}
