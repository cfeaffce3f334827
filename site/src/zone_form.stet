// Where a lead sets the team's time zone.
import calls
import locale
import text_search
import widgets/combobox { Option, SearchableSelect }
import ../../src/calendar { Calendar }

pub view ZoneForm(current: Calendar) {
  var search = ""
  live zones = Server.calendar.zones()
  live options =
    @zones.map(names => names.map(option_for).filter(it => text_search.contains(it.label, @search)))
  live decision = calls.deciding_on(current.zone)

  <section>
    <h2>"Time zone"</h2>
    <p class="muted">
      "The team's days follow {option_for(current.zone).label}, where it's {locale.date(current.today, :full)}."
    </p>
    <form
      class="row short-form"
      key={current.zone}
      on.submit={await Server.calendar.set_zone(@decision.seen, form)}
    >
      <div>
        <SearchableSelect
          name="zone"
          aria-label="The team's time zone"
          required
          options={@options}
          initial={option_for(current.zone)}
          on.search={@search = value}
        />
      </div>
      <button>"Set time zone"</button>
    </form>
  </section>
}

fn option_for(zone: Text) -> Option { Option { value: zone, label: zone.replace("_", " ") } }
