// What a lead can do to one cleanup.
import calls
import icons { Icon }
import locale
import widgets/dialog
import widgets/menus { Menu, MenuItem }
import ../../src/board { Listed, Target }
import ../../src/cleanups
import ../../src/plans

pub view CleanupActions(listed: Listed, on.edit) {
  live name = listed.cleanup.details.name
  live decision = calls.deciding_on(listed.cleanup)

  action delete() {
    skip if running

    if await dialog.confirm("Delete “{@name}”?", accept: "Delete it", is_destructive: true) {
      await Server.cleanups.delete(@decision.seen)
    }
  }

  action finish() {
    skip if running

    if await dialog.confirm(
      "Is “{@name}” done?",
      what_closes(listed.targets),
      accept: "It's done",
    ) {
      await Server.plans.finish(@decision.seen)
    }
  }

  action undo_finish() {
    skip if running

    question = "Mark “{@name}” as not done?"
    detail = "It was done on {locale.date(listed.as_of)}. That day will be forgotten, and its trouble spots may reopen."
    if await dialog.confirm(question, detail, accept: "It's not done", is_destructive: true) {
      await Server.plans.undo_finish(@decision.seen)
    }
  }

  <Menu class="ghost icon" aria-label="Manage {@name}">
    view label() { <Icon name={icons.ellipsis}/> }
    match listed.cleanup.stage {
      :proposed => {
        <MenuItem on.click={on.edit()}>"Edit"</MenuItem>
        <MenuItem on.click={delete()}>"Delete"</MenuItem>
      }
      :committed => {
        <MenuItem on.click={finish()}>"Mark as done"</MenuItem>
        <MenuItem on.click={Server.plans.withdraw(@decision.seen)}>
          "Move back to proposed"
        </MenuItem>
      }
      :done => <MenuItem on.click={undo_finish()}>"Mark as not done"</MenuItem>
    }
  </Menu>
}

// What finishing a commitment would do to its spots.
fn what_closes(targets: [Target]) -> Text {
  open = targets.filter(it => it.share is not :closed)
  if open.is_empty() { return "Its trouble spots are already closed." }
  closing = open.filter(it => it.percent == 100).map(it => it.name)
  staying = open.filter(it => it.percent < 100).map(it => it.name)
  var sentences = List<Text>()
  if not closing.is_empty() {
    sentences.push(
      "{locale.list(closing)} will close, so nobody can log more time to {pronoun(closing)}."
    )
  }

  if not staying.is_empty() {
    stay = if staying.size == 1 { "stays" } else { "stay" }
    sentences.push(
      "{locale.list(staying)} {stay} open, and time can still be logged to {pronoun(staying)}."
    )
  }

  sentences.join(" ")
}

fn pronoun(names: [Text]) -> Str {
  if names.size == 1 { "it" } else { "them" }
}
