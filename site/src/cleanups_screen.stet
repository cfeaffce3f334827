// The cleanups, ranked by how soon each would pay for itself.
import icons { Icon }
import locale
import extra/data_table
import ../../share/period { Weeks, usual_weeks }
import ../../src/account
import ../../src/board { Board }
import ../../src/spots
import ./cleanup_dialogs { EditCleanupDialog, ProposeDialog }
import ./cleanup_table { CleanupTable }
import ./layout { Shell }
import ./parts { EmptyState, PeriodPicker }
import ./plan_panel { PlanPanel }

view CleanupsScreen(edit weeks: Weeks = usual_weeks) at "/cleanups" in Shell {
  live shown = await Server.board.show(@weeks)
  live known = await Server.spots.list()
  live me = await Server.account.me()
  var is_proposing = false
  var edited_id: Text? = none

  <title>"Cleanups"</title>
  <header>
    <hgroup>
      <h1>"Cleanups"</h1>
      <p>
        "Ranked by how soon each pays for itself, going by the last {@shown.weeks.with_noun("week", "weeks")} of losses."
      </p>
    </hgroup>
    <PeriodPicker weeks={edit @weeks}/>
    if @me.is_lead {
      <button on.click={@is_proposing = true}><Icon name={icons.plus}/>"Propose a cleanup"</button>
    }
  </header>
  <YoungLogNotice shown={@shown}/>
  <Proposals shown={@shown} is_lead={@me.is_lead} on.edit={@edited_id = value}/>
  if @is_proposing {
    <ProposeDialog
      known={@known}
      shown={@shown}
      on.propose={@is_proposing = false}
      on.close={@is_proposing = false}
    />
  }
  if @shown.proposed.first_where(it => it.cleanup.id == @edited_id) is some(listed) {
    <EditCleanupDialog
      cleanup={listed.cleanup}
      known={@known}
      shown={@shown}
      on.close={@edited_id = none}
    />
  }
}

view YoungLogNotice(shown: Board) {
  first = shown.first_logged else return

  if shown.today.day_number() - first.day_number() + 1 < 7 * shown.weeks {
    <p class="alert">
      "The log only goes back to {locale.date(first)}, so the real savings may be higher than these."
    </p>
  }
}

view Proposals(shown: Board, is_lead: Bool, on.edit: Text) {
  live table = data_table.table(
    cleanup_table.rows_for(shown.proposed),
    row => row.listed.cleanup.id,
    cleanup_table.columns(),
    default_sort: "rank",
    selectable: true,
  )

  if shown.proposed.is_empty() {
    <EmptyState title="No cleanups are proposed">
      "A lead proposes one, with its cost and the trouble spots that it would remove."
    </EmptyState>
  } else {
    <div class="planner">
      <div class="stack">
        <CleanupTable
          table={@table}
          today={shown.today}
          is_lead={is_lead}
          on.edit={on.edit(value)}
        />
        <small class="muted">"Payback dates suppose that the work is done today."</small>
      </div>
      <PlanPanel
        ticked={@table.selected_rows().map(row => row.listed)}
        shown={shown}
        is_lead={is_lead}
        on.clear={@table.clear_selection()}
      />
    </div>
  }
}
