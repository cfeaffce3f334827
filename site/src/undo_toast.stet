// The toast that confirms the latest entry, and offers to take it back.
import calls { Seen }
import widgets/toasts
import ../../src/entries { Entry }
import ./words

data Logged { entry: Entry, spot_name: Text }

var latest: Logged? = none

pub fn offer_undo(entry: Entry, spot_name: Str) { @latest = Logged { entry, spot_name } }

// If an action waited here, the browser would warn of unsaved work while the toast was showing.
task show_toast {
  restart on @latest

  Logged { entry, spot_name } = copy (@latest else return)
  news = "Logged {words.duration(entry.details.minutes)} to {spot_name}."
  if await toasts.show_with_button(news, "Undo", kind: :success) {
    // allow(unchecked-edit): This is the entry as it was logged, which no refresh changes.
    await Server.entries.delete(Seen.of(entry))
  }
}
