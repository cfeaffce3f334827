// A person's own entries, to look back on and correct.
import calls
import fields
import icons { Icon }
import locale
import time { Date }
import extra/data_table { DataTable }
import widgets/dialog
import ../../src/entries { Entry }
import ../../src/spots { Spot }
import ./entry_dialogs { EditEntryDialog }
import ./layout { Shell }
import ./parts { EmptyState }
import ./words

view EntriesScreen() at "/entries" in Shell {
  live known = await Server.spots.list()
  live log = await Server.entries.mine()
  var edited_id: Text? = none

  <title>"My entries"</title>
  <hgroup>
    <h1>"My entries"</h1>
    <p>"Nobody else can see or change these, not even a lead."</p>
  </hgroup>
  if @log.entries.is_empty() {
    <EmptyState title="You haven't logged any time">
      "Next time something slows you down, " <a href="/">"log it"</a> "."
    </EmptyState>
  } else {
    <EntryTable
      rows={@log.entries.map(entry => row_for(entry, @known))}
      on.edit={@edited_id = value}
    />
  }
  if @log.entries.first_where(it => it.id == @edited_id) is some(entry) {
    <EditEntryDialog entry={entry} known={@known} on.close={@edited_id = none}/>
  }
}

data Row { entry: Entry, day: Date, spot: Text, minutes: Int, note: Text }

Row is fields.Fields

fn row_for(entry: Entry, known: [Spot]) -> Row {
  details = entry.details
  spot = known.first_where(it => it.id == details.spot_id)?.details.name else "…"
  Row { entry, day: details.day, spot, minutes: details.minutes, note: details.note }
}

view EntryTable(rows: List<Row>, on.edit: Text) {
  live columns = [
    data_table.column("spot", "Trouble spot", filter: true, cell_class: "wrap"),
    data_table.column("day", "Day"),
    data_table.column("minutes", "Time lost", searchable: false),
    data_table.column("note", "Note", cell_class: "wrap"),
    data_table.actions_column("Actions", width: 96),
  ]
  live table = data_table.table(rows, row => row.entry.id, @columns)

  <DataTable table={@table} label="My entries">
    view cell(row, field) {
      match field {
        "day" => "{locale.date(row.day)}"
        "minutes" => "{words.duration(row.minutes)}"
        "actions" => <EntryButtons row={row} on.edit={on.edit(row.entry.id)}/>
        else => "{@table.cell_text(row, field)}"
      }
    }
  </DataTable>
}

view EntryButtons(row: Row, on.edit) {
  live decision = calls.deciding_on(row.entry)
  live summary =
    "{words.duration(row.minutes)} lost to {row.spot} on {locale.date(row.day, :month_and_day)}"

  <div class="entry-buttons">
    <button class="ghost icon" aria-label="Edit {@summary}" on.click={on.edit()}>
      <Icon name={icons.pencil}/>
    </button>
    <button
      class="ghost icon"
      aria-label="Delete {@summary}"
      on.click={
        if await dialog.confirm("Delete the {@summary}?", accept: "Delete", is_destructive: true) {
          await Server.entries.delete(@decision.seen)
        }
      }
    >
      <Icon name={icons.trash}/>
    </button>
  </div>
}
