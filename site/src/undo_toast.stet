// The toast that confirms what the latest press logged, and offers to take it back.
import calls { Seen }
import widgets/toasts
import ../../src/entries { Entry }
import ./words

// There's one entry for each day.
data Logged { made: List<Entry>, spot_name: Text }

var latest: Logged? = none

pub fn offer_undo(made: List<Entry>, spot_name: Str) { @latest = Logged { made, spot_name } }

// If an action waited here, the browser would warn of unsaved work while the toast was showing.
task show_toast {
  restart on @latest

  Logged { made, spot_name } = copy (@latest else return)
  total = words.duration(made.sum(it => it.details.minutes))
  days: Text = if made.size > 1 { ", over {made.size} days" } else { "" }
  if await toasts.show_with_button("Logged {total} to {spot_name}{days}.", "Undo", kind: :success) {
    if made is [entry] {
      // allow(unchecked-edit): This is the entry as it was logged, which no refresh changes.
      await Server.entries.delete(Seen.of(entry))
    } else {
      // allow(unchecked-edit): As above.
      await Server.entries.delete_all(Seen.of(made))
    }
  }
}
