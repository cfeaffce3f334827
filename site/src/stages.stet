// What the cleanups screen shows for each stage.
import extra/data_table
import ../../share/payback { Estimate }
import ../../src/board { Board }
import ./cleanup_table { CleanupTable, Row, StageTable }
import ./parts { EmptyState, Stat }
import ./plan_panel { PlanPanel }
import ./words

pub view Proposals(table: data_table.table<Row>, shown: Board, is_lead: Bool, on.edit: Text) {
  if shown.proposed.is_empty() {
    <EmptyState title="No cleanups are proposed">
      "A lead proposes one, with its cost and the trouble spots that it would remove."
    </EmptyState>
  } else {
    <div class="planner">
      <div class="stack">
        <CleanupTable table={table} is_lead={is_lead} on.edit={on.edit(value)}/>
        <small class="muted">"Payback dates suppose that the work is done today."</small>
      </div>
      <PlanPanel
        ticked={table.selected_rows().map(row => row.listed)}
        shown={shown}
        is_lead={is_lead}
        on.clear={table.clear_selection()}
      />
    </div>
  }
}

pub view Commitments(shown: Board, is_lead: Bool) {
  if shown.committed.is_empty() {
    <EmptyState title="Nothing is committed to">
      "A lead ticks some proposals, and commits to them."
    </EmptyState>
  } else {
    <Together total={shown.committed_total}/>
    <StageTable ranked={shown.committed} first_logged={shown.first_logged} is_lead={is_lead}/>
    <small class="muted">
      "At a shared spot, each cleanup takes its percentage of what's left by those ahead: done ones, then earlier commitments, and within one plan the cheaper, then the first by name."
    </small>
    <small class="muted">"Payback dates suppose that the work is done today."</small>
  }
}

pub view Finished(shown: Board, is_lead: Bool) {
  if shown.done.is_empty() {
    <EmptyState title="Nothing is done yet">
      "Finished cleanups show here, with the time that they've won back."
    </EmptyState>
  } else {
    <Together total={shown.done_total}/>
    <StageTable ranked={shown.done} first_logged={shown.first_logged} is_lead={is_lead}/>
    <small class="muted">"These savings go by the weeks before each cleanup was done."</small>
    if shown.done.any(it => not it.follow_ups.is_empty()) {
      <small class="muted">
        "Where a spot stays open, the loss that's expected is what the cleanup left. What's logged since goes by the whole weeks that follow its day."
      </small>
    }
  }
}

view Together(total: Estimate) {
  <dl class="stats">
    <Stat label="Cost in all" figure={words.duration(total.cost)}/>
    <Stat
      label="Saves a week"
      figure={words.per_week(total.saved, total.weeks)}
      hint="Each minute counts once"
    />
    <Stat label="Pays back in" figure={words.payback_time(total)}/>
  </dl>
}
