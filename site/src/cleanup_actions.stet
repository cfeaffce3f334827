// What a lead can do to one cleanup.
import calls
import icons { Icon }
import widgets/dialog
import widgets/menus { Menu, MenuItem }
import ../../src/cleanups { Cleanup }
import ../../src/plans

pub view CleanupActions(cleanup: Cleanup, on.edit) {
  live name = cleanup.details.name
  live decision = calls.deciding_on(cleanup)

  action delete() {
    skip if running

    if await dialog.confirm("Delete “{@name}”?", accept: "Delete it", is_destructive: true) {
      await Server.cleanups.delete(@decision.seen)
    }
  }

  action finish() {
    skip if running

    detail = "Its trouble spots will close, so nobody can log more time to them."
    if await dialog.confirm("Is “{@name}” done?", detail, accept: "It's done") {
      await Server.plans.finish(@decision.seen)
    }
  }

  <Menu class="ghost icon" aria-label="Manage {@name}">
    view label() { <Icon name={icons.ellipsis}/> }
    match cleanup.stage {
      :proposed => {
        <MenuItem on.click={on.edit()}>"Edit"</MenuItem>
        <MenuItem on.click={delete()}>"Delete"</MenuItem>
      }
      :committed => {
        <MenuItem on.click={finish()}>"Mark as done"</MenuItem>
        <MenuItem on.click={Server.plans.withdraw(@decision.seen)}>
          "Move back to proposed"
        </MenuItem>
      }
      :done => <MenuItem on.click={Server.plans.undo_finish(@decision.seen)}>
        "Mark as not done"
      </MenuItem>
    }
  </Menu>
}
