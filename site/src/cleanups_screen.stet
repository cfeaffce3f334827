// The cleanups, ranked by how soon each would pay for itself.
import icons { Icon }
import locale
import extra/data_table
import widgets/tabs
import ../../share/period
import ../../share/period { Weeks, usual_weeks }
import ../../src/account
import ../../src/board { Board }
import ../../src/cleanups { Stage }
import ../../src/spots
import ./cleanup_dialogs { EditCleanupDialog, ProposeDialog }
import ./cleanup_table
import ./layout { Shell }
import ./parts { PeriodPicker }
import ./stages { Commitments, Finished, Proposals }
import ./words

view CleanupsScreen(
  edit weeks: Weeks = usual_weeks,
  edit stage: Stage = :proposed,
) at "/cleanups" in Shell {
  live shown = await Server.board.show(@weeks)
  live known = await Server.spots.list()
  live me = await Server.account.me()
  var is_proposing = false
  var edited_id: Text? = none

  // This holds the ticks, which have to outlast a look at another stage.
  live proposals = data_table.table(
    cleanup_table.rows_for(@shown.proposed),
    row => row.listed.cleanup.id,
    cleanup_table.columns(),
    default_sort: "rank",
    selectable: true,
  )

  <title>"Cleanups"</title>
  <header>
    <hgroup>
      <h1>"Cleanups"</h1>
      <p>
        "Ranked by how soon each pays for itself, going by the last {words.week_count(@shown.weeks)} of losses."
      </p>
    </hgroup>
    <PeriodPicker weeks={edit @weeks}/>
    if @me.is_lead {
      <button on.click={@is_proposing = true}><Icon name={icons.plus}/>"Propose a cleanup"</button>
    }
  </header>
  <YoungLogNotice shown={@shown}/>
  <tabs.Tabs
    id="stages"
    aria-label="Stages"
    items={Stage.all}
    selected={@stage}
    on.select={@stage = value}
  >
    view label(item) { {tab_label(item, @shown)} }
  </tabs.Tabs>
  <tabs.Panel id="stages" class="stack">
    match @stage {
      :proposed => <Proposals
        table={@proposals}
        shown={@shown}
        is_lead={@me.is_lead}
        on.edit={@edited_id = value}
      />
      :committed => <Commitments shown={@shown} is_lead={@me.is_lead}/>
      :done => <Finished shown={@shown} is_lead={@me.is_lead}/>
    }
  </tabs.Panel>
  if @is_proposing {
    <ProposeDialog
      known={@known}
      shown={@shown}
      on.propose={(@is_proposing, @stage) = (false, :proposed)}
      on.close={@is_proposing = false}
    />
  }

  // If another lead moves it on meanwhile, the form stays, and says why it can't be saved.
  if (@shown.proposed + @shown.committed + @shown.done).first_where(
    it => it.cleanup.id == @edited_id
  ) is some(listed) {
    <EditCleanupDialog
      cleanup={listed.cleanup}
      known={@known}
      shown={@shown}
      on.close={@edited_id = none}
    />
  }
}

fn tab_label(stage: Stage, shown: Board) -> Text {
  match stage {
    :proposed => "Proposed ({shown.proposed.size})"
    :committed => "Committed ({shown.committed.size})"
    :done => "Done ({shown.done.size})"
  }
}

view YoungLogNotice(shown: Board) {
  first = shown.first_logged else return

  if period.starts_before(first, last_day: shown.today, weeks: shown.weeks) {
    <p class="alert">
      "The log only goes back to {locale.date(first)}, so the real savings may be higher than these."
    </p>
  }
}
