// The voyage that the page is showing, and what can be read from it.
import ./progress
import ./rules/levels { levels }
import ./rules/pail { Aim }
import ./rules/play { Play }

pub var play = Play(progress.best.first_unfinished())

pub live level_number = @play.level_number
pub live kind = @play.kind
pub live is_watching = @kind == :demonstration
pub live log = @play.log
pub live level = levels[@level_number]
pub live voyage = @play.log.voyage
pub live millers_aim = @play.millers_aim()
pub live can_throw = @play.can_throw()
pub live can_take_back = @play.can_take_back()
pub live can_start_over = @voyage.pails_thrown() > 0 or @is_watching
pub live has_next_level = @level_number + 1 < levels.size

// The whole voyage, with what's still ahead, and how far along it the picture is.
pub live tosses = @play.tosses()
pub live all_calls = @play.end().calls
pub live end = @play.end().voyage.tick
pub live moment = @play.moment()
pub live has_throws = not @play.legs.is_empty()

// These change the voyage and nothing else. A button or a key goes through moves.stet, clock.stet
// or winding.stet, which see to the rest of the page.
pub fn start(take fresh: Play) { @play = fresh }
pub fn throw(aim: Aim) -> Bool { @play.throw(aim) }
pub fn throw_for_miller() -> Bool { @play.throw_for_miller() }
pub fn take_back() -> Aim? { @play.take_back() }
pub fn advance() { @play.advance() }
pub fn wind_to(tick: Int) { @play.wind_to(tick) }
