// Which text is being checked: one of the made-up logs, or the technician's own.
import json { Json }
import page { Storage }
import widgets/toasts
import ./reading/units { Scale }
import ./samples { Sample }

// The scale is none until the technician overrules the page's guess.
pub data OwnLog { name: Text, text: Text, scale: Scale? = none, is_door_reversed: Bool = false }
OwnLog is Json

const storage_key = "log"
const first_sample = Sample.start_relay

// This isn't a storage slot, which would swap one tab's log for another's in the middle of a job.
pub var own: OwnLog? = json.try_decode<OwnLog>(Storage.get(:local, storage_key) else "")
pub var sample: Sample? = if @own is none { first_sample } else { none }

pub live shown_own = if @sample is none { @own } else { none }
pub live chosen_scale = @shown_own?.scale
pub live is_door_reversed = @shown_own?.is_door_reversed else false
pub live name = @sample.map(chosen => "{chosen.label} (made up)") else @own?.name else ""
pub live text = @sample.map(chosen => chosen.text()) else @own?.text else ""

pub fn show_sample(chosen: Sample) { @sample = chosen }

// What's saved stays there until another log takes its place.
pub fn close_own() {
  @own = none
  @sample = first_sample
}

pub fn show_own() { @sample = none }

pub action open(log: OwnLog) {
  overlap if running

  earlier = copy @own

  // What he said of a text's scale and door switch still holds if it comes again.
  if earlier is some(same) and same.text == log.text {
    keep(OwnLog { ..same, name: log.name })
    return
  }

  keep(log)
  if earlier is some(replaced) {
    if await toasts.show_with_button("Your earlier log was replaced.", "Undo") { keep(replaced) }
  }
}

pub fn keep(log: OwnLog) {
  @own = log
  @sample = none
  if Storage.set(:local, storage_key, json.encode(log)) { return }

  // An older log mustn't come back in this one's place.
  _ = Storage.set(:local, storage_key, none)
  toasts.show(
    "This browser couldn't save the log, so it will be gone after a reload.",
    kind: :warning,
  )
}
