// The savings as they mount up, against the cost. The two lines cross at the payback.
import ../../share/payback { Estimate }
import ./words

// The size of the plot, in the drawing's own units.
const width = 260
const height = 100

const weeks_per_quarter = 13

pub view BreakEvenChart(estimate: Estimate) {
  wait = estimate.payback() else return

  // The plot spans whole quarters, and at least twice the wait.
  span = (2 * wait.tenths_of_weeks).ceil_div(10 * weeks_per_quarter) * weeks_per_quarter
  saved = estimate.saved * span / estimate.weeks
  crossing_x = words.rounded(width * estimate.cost, saved)
  cost_y = height - words.rounded(height * estimate.cost, saved)

  <figure>
    <svg
      viewBox="-4 -4 268 122"
      role="img"
      aria-label="The savings reach the cost in {words.payback_time(estimate)}"
    >
      <polygon class="owed" points="0,{height} 0,{cost_y} {crossing_x},{cost_y}"/>
      <polygon class="gained" points="{crossing_x},{cost_y} {width},0 {width},{cost_y}"/>
      <line class="axis" x1="0" y1={height} x2={width} y2={height}/>
      <line class="cost" x1="0" y1={cost_y} x2={width} y2={cost_y}/>
      <line class="savings" x1="0" y1={height} x2={width} y2="0"/>
      <circle cx={crossing_x} cy={cost_y} r="4.5"/>
      <text x={width - 45} y="9" text-anchor="end">"Time saved"</text>
      <text x={width - 4} y={cost_y - 5} text-anchor="end">"Cost"</text>
      <text x="0" y={height + 15}>"Today"</text>
      <text x={width} y={height + 15} text-anchor="end">"{span.with_commas()} weeks"</text>
    </svg>
    <figcaption>
      "After {span.with_commas()} weeks, the team is {words.duration(saved - estimate.cost)} ahead."
    </figcaption>
  </figure>
}
