// The player's record, kept in the browser.
import storage
import ./rules/play { Play }
import ./rules/record { Record }

live saved = storage.slot("record", Record())

pub live best = @saved.value

pub fn note_finish(play: Play) { @saved.change(it => it.note_finish(play)) }
