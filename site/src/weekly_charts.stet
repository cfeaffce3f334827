// Bars for the minutes lost in each week, oldest first. Those of the last `weeks` stand out, since
// they're the ones that the figures come from.
import locale
import time { Date }
import ./words

pub view WeeklyChart(by_week: List<Size>, weeks: Int, today: Date) {
  <ol class="chart" aria-label="Time lost each week">
    for i, minutes in by_week key i {
      age = by_week.size - 1 - i
      last_day = today.plus_days(-7 * age) else continue
      <li class.counted={age < weeks}>
        <div class="column">
          <b>{words.duration(minutes)}</b>
          <div class="bar" style.height="{percent_of_most(minutes, by_week)}%"></div>
        </div>
        <small class="muted">{locale.date(last_day, :month_and_day)}</small>
      </li>
    }
  </ol>
}

pub view Sparkline(by_week: List<Size>, weeks: Int) {
  <div class="sparkline" role="img" aria-label={by_week.map(it => words.duration(it)).join(", ")}>
    for i, minutes in by_week key i {
      <div
        class="bar"
        class.counted={i >= by_week.size - weeks}
        style.height="{percent_of_most(minutes, by_week)}%"
      ></div>
    }
  </div>
}

fn percent_of_most(minutes: Int, by_week: [Size]) -> Int {
  most = by_week.max() else 0
  if most == 0 { 0 } else { minutes * 100 / most }
}
