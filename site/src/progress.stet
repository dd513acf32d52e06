// The player's record, kept in the browser.
import storage
import ./rules/record { Record }

live saved = storage.slot("record", Record {})

pub live best = @saved.value

pub fn note_finish(title: Str, pails: Int) { @saved.change(it => it.note(title, pails)) }
