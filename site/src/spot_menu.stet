// What a lead can do to a trouble spot.
import calls { Seen }
import icons { Icon }
import widgets/dialog
import widgets/menus { Menu, MenuItem }
import ../../src/spots { Spot }

pub view SpotMenu(spot: Spot, on.edit) {
  live decision = calls.deciding_on(spot)

  action close_or_reopen() {
    skip if running

    shown = copy spot
    if shown.closed_by is some(cleanup) {
      question = "Reopen “{shown.details.name}”?"
      detail = "“{cleanup}” will lose its savings from this spot. Closing the spot again won't restore them."
      if await dialog.confirm(question, detail, accept: "Reopen it", is_destructive: true) {
        // allow(unchecked-edit): This is the copy that the question quoted, which no refresh changes.
        await Server.spots.set_open(Seen.of(shown), true)
      }
    } else {
      await Server.spots.set_open(@decision.seen, not shown.is_open)
    }
  }

  action delete() {
    skip if running

    if await dialog.confirm(
      "Delete “{spot.details.name}”?",
      accept: "Delete it",
      is_destructive: true,
    ) {
      await Server.spots.delete(@decision.seen)
    }
  }

  <Menu class="ghost icon" aria-label="Manage {spot.details.name}">
    view label() { <Icon name={icons.ellipsis}/> }
    <MenuItem on.click={on.edit()}>"Edit"</MenuItem>
    <MenuItem on.click={close_or_reopen()}>
      if spot.is_open { "Close" } else { "Reopen" }
    </MenuItem>
    <MenuItem on.click={delete()}>"Delete"</MenuItem>
  </Menu>
}
