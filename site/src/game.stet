// The game that's being played, and the clock that runs it.
import ./rules/levels { levels }
import ./rules/logbook { Logbook }
import ./rules/pail { Aim }
import ./rules/space { ticks_a_second }

// Time stands still while the pail is held, so that there's no hurry over aiming at a moving wheel.
// A pointer is astray if it has been dragged to where letting go won't throw.
pub type Hold = lowered | by_pointer(id: Int, is_astray: Bool)

pub var level_number = 0
pub var log = Logbook(levels[0].voyage())
pub var aim = Aim { x: 540, y: 130 }
pub var hold = Hold.lowered

pub live level = levels[@level_number]
pub live voyage = @log.voyage
pub live is_holding = @hold != :lowered

// Whether the arc is shown, which is whenever it stays true for long enough to read.
pub live is_aiming = @voyage.can_throw() and match @hold {
  :lowered => @voyage.is_still()
  :by_pointer(_, is_astray) => not is_astray
}

pub fn point_at(target: Aim) { @aim = target }

pub fn raise_pail(how: Hold) {
  if @voyage.can_throw() { @hold = how }
}

pub fn lower_pail() { @hold = :lowered }

pub fn throw() {
  lower_pail()
  @log.throw(@aim)
}

// A button that's let go in another window is never reported.
task lower_pail_on_leaving {
  loop {
    await Window.wait_for(["blur"])
    lower_pail()
  }
}

task run_the_wheel {
  run while not @is_holding and not @voyage.is_still()

  var last_frame = await Window.next_frame(), ticks_due = 0.0
  loop {
    now = await Window.next_frame()

    // A hidden tab gets no frames, so a long gap counts as a short one.
    ticks_due += min(now - last_frame, 100.0) / 1000.0 * F64(ticks_a_second)
    last_frame = now
    while ticks_due >= 1.0 and not @log.voyage.is_still() {
      @log.advance()
      ticks_due -= 1.0
    }
  }
}
