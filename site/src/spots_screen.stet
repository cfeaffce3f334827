// What each trouble spot costs the whole team.
import fields
import icons { Icon }
import extra/data_table
import ../../share/period { Weeks, most_weeks, usual_weeks }
import ../../src/account
import ../../src/spots { Spot, Toll }
import ./layout { Shell }
import ./parts { EmptyState, KindBadge, PeriodPicker, Stat }
import ./spot_dialogs { EditSpotDialog, ReportSpotDialog }
import ./spot_menu { SpotMenu }
import ./weekly_charts { Sparkline, WeeklyChart }
import ./words

view SpotsScreen(edit weeks: Weeks = usual_weeks) at "/spots" in Shell {
  live overview = await Server.spots.overview()
  live me = await Server.account.me()
  live rows = @overview.tolls.map(toll => row_for(toll, @weeks))
  live by_week = List<Size>.filled_by(most_weeks, i => @overview.tolls.sum(toll => toll.by_week[i]))
  var is_reporting = false
  var edited_id: Text? = none

  <title>"Trouble spots"</title>
  <header>
    <hgroup>
      <h1>"Trouble spots"</h1>
      <p>"What the whole team lost in the last {words.week_count(@weeks)}."</p>
    </hgroup>
    <PeriodPicker weeks={edit @weeks}/>
    <button class="primary" on.click={@is_reporting = true}>
      <Icon name={icons.plus}/>"Report a spot"
    </button>
  </header>
  if @rows.is_empty() {
    <EmptyState title="No trouble spots yet">
      "Once people log time to one, its toll shows here."
    </EmptyState>
  } else {
    <TeamStats rows={@rows} weeks={@weeks}/>
    <figure>
      <WeeklyChart by_week={@by_week} weeks={@weeks} today={@overview.today}/>
      <figcaption class="muted">"Each bar is the seven days up to its date."</figcaption>
    </figure>
    <SpotTable rows={@rows} weeks={@weeks} is_lead={@me.is_lead} on.edit={@edited_id = value}/>
  }
  if @overview.tolls.first_where(it => it.spot.id == @edited_id) is some(toll) {
    <EditSpotDialog spot={toll.spot} on.close={@edited_id = none}/>
  }
  if @is_reporting { <ReportSpotDialog on.close={@is_reporting = false}/> }
}

// `lost` is the minutes in the chosen period.
data Row { toll: Toll, name: Text, kind: Text, lost: Int }

Row is fields.Fields

fn row_for(toll: Toll, weeks: Weeks) -> Row {
  details = toll.spot.details
  Row {
    toll,
    name: details.name,
    kind: details.kind.label,
    lost: toll.by_week[most_weeks - weeks..].sum(),
  }
}

view TeamStats(rows: List<Row>, weeks: Weeks) {
  live lost = rows.sum(row => row.lost)

  <dl class="stats">
    <Stat label="Lost in {words.week_count(weeks)}" figure={words.duration(@lost)}/>
    <Stat label="Lost a week" figure={words.per_week(@lost, weeks)}/>
    if @lost > 0 and rows.max_by(row => row.lost) is some(worst) {
      <Stat
        label="Worst spot's share"
        figure="{words.rounded(worst.lost * 100, @lost)}%"
        hint={worst.name}
      />
    }
  </dl>
}

view SpotTable(rows: List<Row>, weeks: Weeks, is_lead: Bool, on.edit: Text) {
  live columns = [
    data_table.column("name", "Trouble spot", cell_class: "wrap"),
    data_table.column("kind", "Kind"),
    data_table.column("trend", "Last {most_weeks} weeks", has_data: false),
    data_table.column("lost", "Lost a week"),
    data_table.column("total", "In {words.week_count(weeks)}", numeric: true, has_data: false),
    data_table.actions_column("Actions"),
  ]
  live table = data_table.table(rows, row => row.toll.spot.id, @columns, default_sort: "-lost")

  <data_table.Table table={@table} label="Trouble spots">
    view cell(row, field) {
      match field {
        "name" => <SpotName spot={row.toll.spot}/>
        "kind" => <KindBadge kind={row.toll.spot.details.kind}/>
        "trend" => <Sparkline by_week={row.toll.by_week} weeks={weeks}/>
        "lost" => <b>{words.per_week(row.lost, weeks)}</b>
        "total" => "{words.duration(row.lost)}"
        else => if is_lead {
          <SpotMenu spot={row.toll.spot} on.edit={on.edit(row.toll.spot.id)}/>
        }
      }
    }
  </data_table.Table>
  if @table.page_count > 1 { <data_table.Footer table={@table}/> }
}

view SpotName(spot: Spot) {
  <div class="described">
    <span>
      <b>{spot.details.name}</b> if not spot.is_open {
        " " <span class="badge success">"Closed"</span>
      }
    </span>
    if not spot.details.description.is_blank() {
      <small class="muted">{spot.details.description}</small>
    }
  </div>
}
