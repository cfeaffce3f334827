// The forms for an entry.
import editing { Draft }
import time { Date }
import ../../share/details { EntryDetails, check_the_year }
import ../../src/entries { Entry }
import ../../src/spots { Spot }
import ./form_parts { Field, FormButtons, FormDialog }

pub view NewEntryDialog(spot: Spot, today: Date, on.log: List<Entry>, on.close) {
  var draft = Draft<EntryDetails>.blank().preset((edit new) => {
    new.spot_id.set(spot.id)
    new.day.set(today)
  })

  var is_whole_week = false

  // If the handler only passed `form` inside an `if`, the browser's bubbles would replace the
  // messages by the fields.
  fn log(details: EntryDetails) -> List<Entry> {
    if @is_whole_week { return await Server.entries.log_week(details) }
    [await Server.entries.log(details)]
  }

  <FormDialog title="Time lost to {spot.details.name}" on.close={on.close()}>
    <form
      edits={edit @draft}
      key={spot.id}
      on.submit={
        made = await log(form)
        await on.log(made)
        on.close()
      }
    >
      <EntryFields entry={edit @draft}/>
      <label>
        <input type="checkbox" checked={edit @is_whole_week}/> "Every weekday of that week"
      </label>
      <FormButtons accept="Log it" on.cancel={on.close()}/>
    </form>
  </FormDialog>
}

pub view EditEntryDialog(entry: Entry, known: List<Spot>, on.close) {
  var draft = Draft.of(entry.details)

  <FormDialog title="Edit an entry" on.close={on.close()}>
    <form
      edits={edit @draft}
      key={entry.id}
      on.submit={
        await Server.entries.update(entry.id, form)
        on.close()
      }
    >
      <label>
        "Lost to"
        <select value={edit @draft.spot_id}>
          for spot in known if spot.is_open or spot.id == entry.details.spot_id {
            <option value={spot.id}>{spot.details.name}</option>
          }
        </select>
      </label>
      <EntryFields entry={edit @draft}/>
      <FormButtons accept="Save" on.cancel={on.close()}/>
    </form>
  </FormDialog>
}

view EntryFields(edit entry: Draft<EntryDetails>) {
  // The form stops a year such as 0027 itself, so the server never gets to say what's wrong.
  live has_short_year = @entry.day.value() is none and @entry.day.text().starts_with("0")

  <div class="field-pair">
    <Field
      label="Minutes"
      value={edit @entry.minutes}
      inputmode="numeric"
      required
      autofocus
      autocomplete="off"
    />
    <Field
      label="Day"
      type="date"
      value={edit @entry.day}
      required
      form-problem={if @has_short_year { check_the_year }}
    />
  </div>
  <Field label="Private note (optional)" value={edit @entry.note} autocomplete="off"/>
}
