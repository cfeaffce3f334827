// What the cleanups screen shows for each stage.
import locale
import extra/data_table
import ../../share/payback { Estimate }
import ../../share/period
import ../../src/board { Board, Listed }
import ./cleanup_table { CleanupTable, Row, StageTable, rows_for }
import ./parts { EmptyState, Stat }
import ./plan_panel { PlanPanel }
import ./words

pub view Proposals(table: data_table.table<Row>, shown: Board, is_lead: Bool, on.edit: Text) {
  if shown.proposed.is_empty() {
    <EmptyState title="No cleanups are proposed">
      "A lead proposes one, with its cost and the trouble spots that it would remove."
    </EmptyState>
  } else {
    <div class="planner">
      <div class="stack">
        <CleanupTable table={table} is_lead={is_lead} on.edit={on.edit(value)}/>
        <small class="muted">"Payback dates suppose that the work is done today."</small>
      </div>
      <PlanPanel
        ticked={table.selected_rows().map(row => row.listed)}
        shown={shown}
        is_lead={is_lead}
        on.clear={table.clear_selection()}
      />
    </div>
  }
}

pub view Commitments(shown: Board, is_lead: Bool) {
  if shown.committed.is_empty() {
    <EmptyState title="Nothing is committed to">
      "A lead ticks some proposals, and commits to them."
    </EmptyState>
  } else {
    <Together total={shown.committed_total}/>
    <StageTable rows={rows_for(shown.committed)} is_lead={is_lead}/>
    <small class="muted">
      "At a shared spot, each cleanup takes its percentage of what's left by those ahead: done ones, then earlier commitments, and within one plan the cheaper, then the first by name."
    </small>
    <small class="muted">"Payback dates suppose that the work is done today."</small>
  }
}

pub view Finished(shown: Board, is_lead: Bool) {
  if shown.done.is_empty() {
    <EmptyState title="Nothing is done yet">
      "Finished cleanups show here, with the time that they've won back."
    </EmptyState>
  } else {
    <Together total={shown.done_total}/>
    <StageTable rows={rows_with_caveats(shown)} is_lead={is_lead}/>
    <small class="muted">"These savings go by the weeks before each cleanup was done."</small>
    if shown.done.any(it => not it.follow_ups.is_empty()) {
      <small class="muted">
        "Where a spot stays open, the loss that's expected is what the cleanup left. What's logged since goes by the whole weeks that follow its day."
      </small>
    }
  }
}

fn rows_with_caveats(shown: Board) -> List<Row> {
  rows_for(shown.done).map(row => Row { ..row, caveat: young_log_caveat(row.listed, shown) })
}

// The notice at the top of the screen goes by the weeks up to today, and a done cleanup doesn't.
fn young_log_caveat(done: Listed, shown: Board) -> Text? {
  first = try shown.first_logged
  if not period.starts_before(first, last_day: done.as_of, weeks: shown.weeks) { return none }
  "The log only goes back to {locale.date(first)}, so the real losses before this cleanup, and its savings, may be higher."
}

view Together(total: Estimate) {
  <dl class="stats">
    <Stat label="Cost in all" figure={words.duration(total.cost)}/>
    <Stat
      label="Saves a week"
      figure={words.per_week(total.saved, total.weeks)}
      hint="Each minute counts once"
    />
    <Stat label="Pays back in" figure={words.payback_time(total)}/>
  </dl>
}
