// The forms for a trouble spot.
import editing { Draft }
import ../../share/details { Kind, SpotDetails }
import ../../src/spots { Spot }
import ./form_parts { Field, FormButtons, FormDialog }

pub view ReportSpotDialog(on.close) {
  var draft = Draft<SpotDetails>.blank()

  <FormDialog title="New trouble spot" on.close={on.close()}>
    <form
      edits={edit @draft}
      key="new"
      on.submit={
        _ = await Server.spots.report(form)
        on.close()
      }
    >
      <SpotFields spot={edit @draft}/>
      <FormButtons accept="Add spot" on.cancel={on.close()}/>
    </form>
  </FormDialog>
}

pub view EditSpotDialog(spot: Spot, on.close) {
  var draft = Draft.of(spot.details)

  <FormDialog title="Edit a trouble spot" on.close={on.close()}>
    <form
      edits={edit @draft}
      key={spot.id}
      on.submit={
        await Server.spots.update(spot.id, form)
        on.close()
      }
    >
      <SpotFields spot={edit @draft}/>
      <FormButtons accept="Save" on.cancel={on.close()}/>
    </form>
  </FormDialog>
}

view SpotFields(edit spot: Draft<SpotDetails>) {
  <Field
    label="Name"
    value={edit @spot.name}
    placeholder="Slow CI build"
    required
    autofocus
    autocomplete="off"
  />
  <label>
    "Kind"
    <select value={edit @spot.kind}>
      for kind in Kind.all { <option value={kind.name}>{kind.label}</option> }
    </select>
  </label>
  <div>
    <label>"What goes wrong (optional)" <textarea value={edit @spot.description}></textarea></label>
  </div>
}
