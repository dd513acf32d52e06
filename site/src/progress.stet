// The player's record, kept in the browser.
import storage
import ./rules/play { Play }
import ./rules/record { Record }

live saved = storage.slot("record", Record())

pub live best = @saved.value

// Saves the play's result, if it has one.
pub fn note_result(play: Play) {
  // The player's finish is always noted, except in practice.
  claim play.kind != :scored or not play.log.voyage.is_finished() or note_finish(play) called

  if play.kind == :scored and play.log.voyage.is_finished() { note_finish(play) }
}

fn note_finish(play: Play) { @saved.change(it => it.note_finish(play)) }
