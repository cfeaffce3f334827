// The combined figures for the ticked cleanups, and the button that commits to them.
import calls { Seen }
import locale
import widgets/dialog
import widgets/toasts
import ../../share/payback { Estimate }
import ../../src/board { Board, Listed }
import ../../src/plans { Plan }
import ./break_even_chart { BreakEvenChart }
import ./parts { Stat }
import ./words

pub view PlanPanel(ticked: List<Listed>, shown: Board, is_lead: Bool, on.clear) {
  live estimate = combined(ticked, shown)

  <aside class="card stack plan" aria-label="The ticked cleanups">
    if ticked.is_empty() {
      <h2>"Try a plan"</h2>
      <p class="muted">
        "Tick some cleanups to see what they cost and save together. If two of them share a spot, each lost minute counts only once."
      </p>
    } else {
      <h2>"A plan of {count(ticked.size)}"</h2>
      <dl class="figures" aria-live="polite">
        <Stat label="Cost" figure={words.duration(@estimate.cost)}/>
        <Stat label="Saves a week" figure={words.per_week(@estimate.saved, shown.weeks)}/>
        <Stat label="Pays back in" figure={words.payback_time(@estimate)}/>
        if words.payback_date(@estimate, shown.today) is some(date) {
          <Stat label="Payback date" figure={date}/>
        }
      </dl>
      <OverlapNotice ticked={ticked} together={@estimate}/>
      <BreakEvenChart estimate={@estimate}/>
      <div class="row">
        if is_lead {
          <button
            class="primary"
            on.click={
              if await commit(Plan { ticked: ticked.map(it => it.cleanup), estimate: @estimate }) {
                await on.clear()
              }
            }
          >
            "Commit to this plan"
          </button>
        }
        <button class="ghost" on.click={on.clear()}>"Clear"</button>
      </div>
    }
  </aside>

  // The panel may be out of sight in a small window. A screen reader already hears its figures.
  if not ticked.is_empty() {
    <dl class="plan-bar" aria-hidden="true">
      <Stat label="Plan costs" figure={words.duration(@estimate.cost)}/>
      <Stat label="Saves a week" figure={words.per_week(@estimate.saved, shown.weeks)}/>
    </dl>
  }
}

fn combined(ticked: [Listed], shown: Board) -> Estimate {
  by_id = Map.of(ticked, it => (it.cleanup.id, it.cleanup.details))
  in_turn = shown.plan_order.filter_map(id => copy by_id.get(id))
  payback.estimate(in_turn, shown.left_for_proposals, shown.weeks)
}

fn count(cleanups: Int) -> Text { cleanups.with_noun("cleanup", "cleanups") }

// Returns whether the lead went ahead.
fn commit(take plan: Plan) -> Bool {
  Estimate { cost, saved, weeks } = plan.estimate
  detail = "That costs {words.duration(cost)}, and saves {words.per_week(saved, weeks)} a week."
  if not await dialog.confirm("Commit to {count(plan.ticked.size)}?", detail, accept: "Commit") {
    return false
  }

  // allow(unchecked-edit): This is the copy that the question quoted, which no refresh changes.
  await Server.plans.commit(Seen.of(plan))
  toasts.show("Committed to {count(plan.ticked.size)}.", kind: :success)
  true
}

// Explains why the plan saves less than its rows add up to.
view OverlapNotice(ticked: List<Listed>, together: Estimate) {
  excess = ticked.sum(it => it.estimate.saved) - together.saved

  if excess > 0 {
    <p class="overlap">
      <b>"Counted once: {locale.list(shared_spots(ticked))}. "</b>
      "Adding up the rows would overstate the savings by {words.per_week(excess, together.weeks)} a week."
    </p>
  }
}

fn shared_spots(ticked: [Listed]) -> List<Text> {
  names = ticked
    .flat_map(it => it.targets)
    .filter(it => it.share is :counted | :partly_covered)
    .map(it => it.name)
  Set.of(names.filter(name => names.count(it => it == name) > 1)).into_list()
}
