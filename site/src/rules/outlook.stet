// What a throw would do, if nothing more were thrown.
import ./logbook { Logbook, forecast }
import ./pail { Aim }
import ./voyage { Voyage }

// What comes of it by the voyage's end. Calls that have been made already aren't counted.
pub type Outcome = calls(Int) | finish

pub data Outlook { first_seconds: Logbook, outcome: Outcome }

spec fn outcome_of(now: Voyage, end: Voyage) -> Outcome {
  if end.calls == end.route.size { :finish } else { :calls(end.calls - now.calls) }
}

spec fn has_no_repeats(voyage: Voyage) -> Bool {
  every stop in 1..voyage.route.size { voyage.route[stop] != voyage.route[stop - 1] }
}

proof fn calls_end_with_the_voyage(start: Voyage, sooner: Int, later: Int) {
  claim if start.after(later) is some(then) { then.route == start.route }
  claim if has_no_repeats(start)
      and sooner <= later
      and start.after(sooner) is some(end)
      and end.has_ended()
      and start.after(later) is some(then) {
    then.has_ended() and then.calls == end.calls
  }

  if later > 0 { calls_end_with_the_voyage(start, sooner, later - 1) }
}

pub fn look_ahead(voyage: Voyage, aim: Aim) -> Outlook {
  spec start = voyage.thrown(aim)
  claim result.first_seconds == forecast(voyage, aim)

  // It comes true, whenever it is that the voyage ends.
  claim if has_no_repeats(start) {
    every ticks: Int {
      if start.after(ticks) is some(end) and end.has_ended() {
        result.outcome == outcome_of(voyage, end)
      }
    }
  }

  first_seconds = forecast(voyage, aim)

  // This is worked out at each move of the pointer, so it goes on from the forecast, with no
  // logbook.
  var last = copy first_seconds.voyage
  while not last.has_ended() {
    invariant last.tick >= start.tick and start.after(last.tick - start.tick) == last

    last.advance()
  }

  prove every ticks: Int {
    if has_no_repeats(start) and start.after(ticks) is some(end) and end.has_ended() {
      end.calls == last.calls and end.route == last.route
    }
  } by {
    calls_end_with_the_voyage(start, ticks, last.tick - start.tick)
    calls_end_with_the_voyage(start, last.tick - start.tick, ticks)
  }

  outcome: Outcome = if last.is_finished() { :finish } else { :calls(last.calls - voyage.calls) }
  Outlook { first_seconds, outcome }
}
