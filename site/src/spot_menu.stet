// What a lead can do to a trouble spot.
import calls
import icons { Icon }
import widgets/dialog
import widgets/menus { Menu, MenuItem }
import ../../src/spots { Spot }

pub view SpotMenu(spot: Spot, on.edit) {
  live decision = calls.deciding_on(spot)

  action delete() {
    skip if running

    if await dialog.confirm(
      "Delete “{spot.details.name}”?",
      accept: "Delete it",
      is_destructive: true,
    ) {
      await Server.spots.delete(@decision.seen)
    }
  }

  <Menu class="ghost icon" aria-label="Manage {spot.details.name}">
    view label() { <Icon name={icons.ellipsis}/> }
    <MenuItem on.click={on.edit()}>"Edit"</MenuItem>
    <MenuItem on.click={Server.spots.set_open(@decision.seen, not spot.is_open)}>
      if spot.is_open { "Close" } else { "Reopen" }
    </MenuItem>
    <MenuItem on.click={delete()}>"Delete"</MenuItem>
  </Menu>
}
