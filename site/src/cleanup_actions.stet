// What a lead can do to one cleanup.
import calls
import icons { Icon }
import widgets/dialog
import widgets/menus { Menu, MenuItem }
import ../../src/cleanups { Cleanup }

pub view CleanupActions(cleanup: Cleanup, on.edit) {
  live name = cleanup.details.name
  live decision = calls.deciding_on(cleanup)

  action delete() {
    skip if running

    if await dialog.confirm("Delete “{@name}”?", accept: "Delete it", is_destructive: true) {
      await Server.cleanups.delete(@decision.seen)
    }
  }

  <Menu class="ghost icon" aria-label="Manage {@name}">
    view label() { <Icon name={icons.ellipsis}/> }
    <MenuItem on.click={on.edit()}>"Edit"</MenuItem>
    <MenuItem on.click={delete()}>"Delete"</MenuItem>
  </Menu>
}
