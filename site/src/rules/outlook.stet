// What a throw would do, if nothing more were thrown.
import ./logbook { Logbook, forecast }
import ./pail { Aim }
import ./voyage { Voyage }

// What comes of it by the voyage's end. Calls that have been made already aren't counted.
pub type Outcome = calls(Int) | finish

pub data Outlook { first_seconds: Logbook, outcome: Outcome }

pub fn look_ahead(voyage: Voyage, aim: Aim) -> Outlook {
  first_seconds = forecast(voyage, aim)

  // This is worked out at each move of the pointer, so it goes on from the forecast, with no
  // logbook.
  var last = copy first_seconds.voyage
  while not last.has_ended() { last.advance() }

  outcome: Outcome = if last.is_finished() { :finish } else { :calls(last.calls - voyage.calls) }
  Outlook { first_seconds, outcome }
}
