// What the page says about a voyage.
import ./rules/ferry { Landing }
import ./rules/logbook { Logbook, News }
import ./rules/outlook { Outcome }
import ./rules/space { meter, ticks_a_second, turn }
import ./rules/voyage { Voyage }

fn tenths(amount: Int, unit: Int) -> Text { (F64(amount.abs()) / F64(unit)).to_fixed(1) }

pub fn place_of(ferry: Int) -> Text {
  if ferry == 0 { return "mid-pond" }
  "{tenths(ferry, meter)} m {if ferry > 0 { "east" } else { "west" }}"
}

pub fn turns_of(turning: Int) -> Text {
  way = if turning > 0 { " ↻" } else if turning < 0 { " ↺" } else { "" }
  "{(F64(turning.abs()) / F64(turn)).to_fixed(2)} turns{way}"
}

pub fn speed_of(speed: Int) -> Text { "{tenths(speed * ticks_a_second, meter)} m/s" }

// A time that's halfway between two hundredths is rounded up, which a float might not do.
pub fn time_of(tick: Int) -> Text {
  hundredths = (tick * 100 + ticks_a_second / 2) / ticks_a_second
  "{hundredths / 100}.{(hundredths % 100).zero_pad(2)} s"
}

// A miss is never shown as 0.0 m.
fn gap_of(gap: Int) -> Text { "{tenths(max(gap, meter / 10), meter)} m" }

fn report(news: News) -> Text {
  match news {
    :nothing => ""
    :called(landing) => "Called at {landing.title}."
    :too_fast(landing) => "Too fast past {landing.title}."
    :fell_short(landing, gap) => "Stopped {gap_of(gap)} short of {landing.title}."
    :overshot(landing, gap) => "Stopped {gap_of(gap)} beyond {landing.title}."
  }
}

fn advice(voyage: Voyage, time_stands_still: Bool, is_watching: Bool) -> Text {
  next = voyage.next_landing() else return "That's the whole route."
  must_wait = voyage.pails_left > 0 and not voyage.water.can_fill_pail()
  match voyage.stage() {
    _ if is_watching and time_stands_still => "Time stands still, and the miller is waiting."
    _ if is_watching => "The miller is making for {next.title}."
    :waiting if voyage.pails_thrown() == 0 =>
      "Drag over the wheel until the dotted line turns in the lit lane, then let go."
    :waiting => "The wheel is at rest. Throw again for {next.title}."
    :stranded => "The pails are gone, and the wheel has stopped."
    _ if time_stands_still and voyage.pails_left == 0 => "Time stands still."
    _ if time_stands_still and must_wait =>
      "Time stands still, and the pond is too low to fill a pail."
    _ if must_wait => "The pond is too low to fill a pail. Wait for water to fall back."
    _ if time_stands_still => "Time stands still while you aim for {next.title}."
    _ if voyage.pails_left > 0 => "Next is {next.title}. Press and hold to stop time and aim."
    _ => "Next is {next.title}. It's up to the wheel now."
  }
}

pub fn commentary(log: Logbook, time_stands_still: Bool, is_watching: Bool) -> Text {
  "{report(log.news)} {advice(log.voyage, time_stands_still, is_watching)}".trim()
}

pub fn promise(outcome: Outcome) -> Text {
  match outcome {
    :calls(0) => "This throw makes no calls."
    :calls(count) => "This throw makes {count.with_noun("call", "calls")}."
    :finish => "This throw finishes the route."
  }
}

// How the player's count of pails compares with the miller's.
pub fn verdict(pails: Int, par: Int) -> Text {
  thrown = "You threw {pails.with_noun("pail", "pails")}."
  if pails < par { return "{thrown} Even the miller needs {par}!" }
  if pails == par { return "{thrown} The miller does no better." }
  "{thrown} The miller can do it with {par}."
}

pub fn practice_verdict(pails: Int) -> Text {
  "You threw {pails.with_noun("pail", "pails")} in practice, which earns nothing."
}

// Which way the wheel has to turn to get to this stop from the one before.
pub fn is_clockwise_to(route: [Landing], stop: Int) -> Bool {
  route[stop].meters > (if stop == 0 { 0 } else { route[stop - 1].meters })
}
