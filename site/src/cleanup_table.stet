// A table of cleanups, each with its own figures.
import fields
import locale
import extra/data_table { Column }
import ../../share/period
import ../../share/period { Weeks }
import ../../src/board { Listed, Target }
import ../../src/follow_up { FollowUp }
import ./cleanup_actions { CleanupActions }
import ./words

// The columns sort by `rank`, `name`, `cost` and `saved`. A `caveat` is shown below the name.
pub data Row { listed: Listed, rank: Int, name: Text, cost: Int, saved: Int, caveat: Text? = none }

pub Row is fields.Fields

pub fn rows_for(ranked: [Listed]) -> List<Row> {
  List.filled_by(ranked.size, i => {
    listed = ranked[i]
    Row {
      listed,
      rank: i + 1,
      name: listed.cleanup.details.name,
      cost: listed.estimate.cost,
      saved: listed.estimate.saved,
    }
  })
}

// The table for the cleanups at one stage. The proposals have their own, since they can be ticked.
pub view StageTable(rows: List<Row>, is_lead: Bool) {
  live table = data_table.table(rows, row => row.listed.cleanup.id, columns(), default_sort: "rank")

  <CleanupTable table={@table} is_lead={is_lead}/>
}

pub fn columns() -> List<Column> {
  [
    data_table.column("name", "Cleanup", cell_class: "wrap"),
    data_table.column("cost", "Cost"),
    data_table.column("saved", "Saves a week"),
    data_table.column("rank", "Pays back in"),
    data_table.actions_column("Actions"),
  ]
}

pub view CleanupTable(table: data_table.table<Row>, is_lead: Bool, on.edit: Text) {
  <data_table.Table table={table} label="Cleanups">
    view cell(row, field) {
      match field {
        "name" => <CleanupName row={row}/>
        "cost" => "{words.duration(row.cost)}"
        "saved" => "{words.per_week(row.saved, row.listed.estimate.weeks)}"
        "rank" => <PaybackCell listed={row.listed}/>
        else => if is_lead {
          <CleanupActions listed={row.listed} on.edit={on.edit(row.listed.cleanup.id)}/>
        }
      }
    }
  </data_table.Table>
  if table.page_count > 1 { <data_table.Footer table={table}/> }
}

view CleanupName(row: Row) {
  live description = row.listed.cleanup.details.description

  <div class="described">
    <b class="cleanup-name"><span class="rank">"{row.rank}. "</span>{row.name}</b>
    if not @description.is_blank() { <small class="muted">{@description}</small> }
    <div class="targets">
      if row.listed.cleanup.stage is :done {
        <span class="badge success">"Done {locale.date(row.listed.as_of)}"</span>
      }
      for target in row.listed.targets { <TargetBadge target={target}/> }
    </div>
    for it in row.listed.follow_ups {
      <small class="follow-up">{did_it_work(it, row.listed.estimate.weeks)}</small>
    }
    if row.caveat is some(caveat) { <small class="muted">{caveat}</small> }
  </div>
}

fn did_it_work(spot: FollowUp, period: Weeks) -> Text {
  expected = "{spot.name}: {words.per_week(spot.expected, period)} a week expected."
  since = spot.since else return "{expected} It's too early to tell."
  "{expected} {words.per_week(since.minutes, since.weeks)} a week logged since, over {words.week_count(since.weeks)}."
}

view TargetBadge(target: Target) {
  live name = if target.percent < 100 { "{target.name} {target.percent}%" } else { target.name }

  <span class="badge">
    match target.share {
      :counted => "{@name}"
      :partly_covered => "{@name} (partly covered)"
      :covered => <span><s>{@name}</s>" (already covered)"</span>
      :closed | :reopened => <span><s>{@name}</s>" ({target.share.name})"</span>
    }
  </span>
}

view PaybackCell(listed: Listed) {
  live estimate = listed.estimate

  <div class="described payback">
    <b class.muted={@estimate.payback() is none}>{words.payback_time(@estimate)}</b>
    if words.payback_date(@estimate, listed.as_of) is some(date) {
      <small class="muted">{date}</small>
    }
  </div>
}
