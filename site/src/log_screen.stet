// The first screen. Nobody keeps a log that's a chore, so one press logs a loss.
import icons { Icon }
import text_search
import ../../share/details { Minutes }
import ../../src/entries { OwnLog }
import ../../src/spots { Spot }
import ./entry_dialogs { NewEntryDialog }
import ./layout { Shell }
import ./parts { EmptyState, KindBadge, Stat }
import ./spot_dialogs { ReportSpotDialog }
import ./undo_toast { offer_undo }
import ./words

const usual_losses: List<Minutes> = [5, 15, 30, 60]

view LogScreen(edit search: Text = "") at "/" in Shell {
  live known = await Server.spots.list()
  live log = await Server.entries.mine()
  live open_spots = @known.filter(spot => spot.is_open)
  live found = @open_spots.filter(spot => matches(spot, @search))
  var is_reporting = false

  // This is a copy, so that the form stays to explain if the spot is closed while it's open.
  var chosen_spot: Spot? = none

  <title>"Log time"</title>
  <header>
    <hgroup>
      <h1>"What slowed you down?"</h1>
      <p>"Only you see your entries. Everyone else sees totals, without names."</p>
    </hgroup>
    <button class="primary" on.click={@is_reporting = true}>
      <Icon name={icons.plus}/>"Report a spot"
    </button>
  </header>
  <dl class="stats">
    <Stat label="You lost today" figure={lost_in_last(1, @log)}/>
    <Stat label="In the last 7 days" figure={lost_in_last(7, @log)}/>
    <Stat label="In the last 4 weeks" figure={lost_in_last(28, @log)}/>
  </dl>
  if @open_spots.is_empty() {
    <EmptyState title="No open trouble spots">
      "Report whatever keeps costing you time, such as a slow build or a confusing module."
    </EmptyState>
  } else {
    <input type="search" aria-label="Find a spot" placeholder="Find a spot" value={edit @search}/>
    if @found.is_empty() {
      <EmptyState title="No spot matches">"If it's a new one, report it."</EmptyState>
    }
    <ul class="spot-cards">
      for spot in @found {
        <SpotCard spot={spot} log={@log} on.choose={@chosen_spot = spot}/>
      }
    </ul>
  }
  if @chosen_spot is some(spot) {
    <NewEntryDialog
      spot={spot}
      today={@log.today}
      on.log={offer_undo(value, spot.details.name)}
      on.close={@chosen_spot = none}
    />
  }
  if @is_reporting { <ReportSpotDialog on.close={@is_reporting = false}/> }
}

fn matches(spot: Spot, search: Str) -> Bool {
  about = spot.details
  text_search.contains("{about.name} {about.kind.label} {about.description}", search.trim())
}

fn lost_in_last(days: Int, log: OwnLog) -> Text {
  recent =
    log.entries.filter(it => 0 <= log.today.day_number() - it.details.day.day_number() < days)
  words.duration(recent.sum(it => it.details.minutes))
}

view SpotCard(spot: Spot, log: OwnLog, on.choose) {
  live name = spot.details.name
  live lost_today = log.entries
    .filter(it => it.details.spot_id == spot.id and it.details.day == log.today)
    .sum(it => it.details.minutes)

  <li class="card">
    <div class="heading"><h2>{@name}</h2><KindBadge kind={spot.details.kind}/></div>
    <p class="muted">{spot.details.description}</p>
    <small class="lost-today">
      if @lost_today > 0 { "You lost {words.duration(@lost_today)} here today" }
    </small>
    <div class="amounts">
      for minutes in usual_losses {
        <button
          aria-label="Log {words.duration(minutes)} to {@name}"
          on.click={offer_undo([await Server.entries.log_today(spot.id, minutes)], @name)}
        >
          "+{words.duration(minutes)}"
        </button>
      }
      <button class="ghost" aria-label="Log other time to {@name}" on.click={on.choose()}>
        "Other"
      </button>
    </div>
  </li>
}
