// What the engine has to say before it writes. A scavenge erases the only sign of a lost edition or
// a blank slot, and a copy that of replacing text, so a run that was stopped later would hide them.
import io
import ./label { Edition, Name }
import ./scavenger { Survey }
import ./volume { Slot }

// Why every label was read. A copy names the store's folder.
pub type Cause =
  | requested
  | new_store
  | no_directory
  | stale_directory
  | wrong_hint(Slot)
  | before_copy(folder: Text)
  | after_copy(folder: Text)

// If a call fails, the user may not have heard, so the change isn't made.
pub port Listener {
  // Comes before the repairs that the survey calls for.
  surveyed(cause: Cause, survey: Survey) fails io.Error

  // Comes before a copy commits an edition in place of this one, whose text stays.
  replacing(name: Name, replaced: Edition) fails io.Error
}
