// The game that's being played, and the clock that runs it.
import ./hand
import ./progress
import ./ripples
import ./rules/levels { levels }
import ./rules/outlook { look_ahead }
import ./rules/pail { Aim }
import ./rules/play { Play }
import ./rules/space { ticks_a_second }
import ./sound

const hurried_rate = 3.0
const millers_pause = 1500ms

pub var play = Play(progress.best.first_unfinished())
pub var aim = Aim { x: 540, y: 130 }
pub var is_hurrying = false

// The Practice switch. It stays as it is while the miller sails, who never practices.
pub var is_practicing = false
tested claim @play.is_practice == (@is_practicing and not @play.is_watching)

// The Stop time button.
pub var is_stopped = false

// An aim to mark in the picture, to help with the next throw.
pub var earlier_aim: Aim? = none

pub live level_number = @play.level_number
pub live is_watching = @play.is_watching
pub live log = @play.log
pub live level = levels[@level_number]
pub live voyage = @play.log.voyage
pub live can_throw = @play.can_throw()
pub live can_take_back = @play.can_take_back()
pub live can_start_over = @voyage.pails_thrown() > 0 or @is_watching
pub live has_next_level = @level_number + 1 < levels.size
pub live can_stop = @voyage.stage() == :under_way or @millers_aim is not none

// Time also stands still while the pail is held, so there's no rush to aim at a moving wheel.
pub live stands_still = @is_stopped or hand.is_holding_pail

// The whole voyage, with what's still ahead, and how far along it the picture is.
pub live tosses = @play.tosses()
pub live all_calls = @play.end().calls
pub live end = @play.end().voyage.tick
pub live moment = @play.moment()
pub live has_throws = not @play.legs.is_empty()

// Whether the arc is shown, which is whenever it stays true for long enough to read.
live is_aiming = @can_throw and match hand.pail {
  :held => true
  :astray => false
  :down => @is_stopped or @voyage.is_still()
}

live millers_aim = @play.millers_aim()
pub live shown_aim: Aim? = if @is_aiming { @aim } else { @millers_aim }
pub live outlook = @shown_aim.map(target => look_ahead(@voyage, target))

// The clock also stops when nothing is moving, so a page that's left open does no work.
live is_running = not @stands_still and not @play.log.voyage.is_still() and @millers_aim is none

pub fn start(number: Int, is_watching: Bool = false) {
  @play = Play(number, is_watching: is_watching, is_practice: @is_practicing and not is_watching)
  resume()
  @earlier_aim = none
}

pub fn start_over() {
  // With nothing thrown, the mark from the try before is still the one to show.
  first_aim = if @log.throws.is_empty() { @earlier_aim } else { @log.throws[0].aim }
  start(@level_number)
  @earlier_aim = first_aim
}

pub fn toggle_practice() {
  @is_practicing = not @is_practicing
  start_over()
}

pub fn watch_miller() { start(@level_number, is_watching: true) }

pub fn start_next() {
  if @has_next_level { start(@level_number + 1) }
}

pub fn point_at(target: Aim) { @aim = target }

pub fn nudge(x: Int, y: Int) {
  @aim = Aim.toward(@aim.x + x, @aim.y + y)
  stop()
}

// This leaves a pail that's in hand there, so letting go still throws it.
pub fn stop() {
  if @can_stop { @is_stopped = true }
}

pub fn resume() {
  hand.put_down()
  @is_stopped = false
}

pub fn toggle_stop() {
  if @is_stopped {
    resume()
  } else if @can_stop {
    hand.put_down()
    stop()
  }
}

// Ends a drag, or else starts time again, since aiming by keyboard stops it.
pub fn stop_aiming() {
  if hand.is_holding_pail { hand.put_down() } else { resume() }
}

pub fn toggle_hurry() { @is_hurrying = not @is_hurrying }

pub fn throw() {
  if @play.throw(@aim) { follow_through() }
}

fn follow_through() {
  resume()
  @earlier_aim = none
  sound.play(:slosh)
}

// Goes back to the moment of the latest throw that's been made, and waits there.
pub fn take_back() {
  claim Play.take_back.calls.size == 1
  claim Play.advance never called and Play.throw never called and Play.new never called

  @aim = @play.take_back() else return
  @earlier_aim = @aim
  resume()
  stop()
}

pub fn wind_to(target: Int) { @play.wind_to(target) }

fn tick() {
  // Time stands still while the pail is held, or Stop time is on.
  proved require not hand.is_holding_pail and not @is_stopped

  before = sound.Tally(@play.log.voyage)
  ripples.add_for(@play.log.voyage.water)
  @play.advance()
  sound.play_tick(before, @play.log.voyage)
  if @play.log.voyage.calls > before.calls { progress.note_result(@play) }
}

task millers_throw {
  run while @millers_aim is not none and not @stands_still

  await sleep(millers_pause)
  if @play.throw_for_miller() { follow_through() }
}

task run_the_wheel {
  run while @is_running

  var last_frame = await Window.next_frame(), ticks_due = 0.0
  loop {
    now = await Window.next_frame()

    // A hidden tab gets no frames, so a long gap counts as a short one.
    seconds =
      min(now - last_frame, 100.0) / 1000.0 * (if @is_hurrying { hurried_rate } else { 1.0 })
    ticks_due += seconds * F64(ticks_a_second)
    last_frame = now
    while ticks_due >= 1.0 and @is_running {
      tick()
      ticks_due -= 1.0
    }
  }
}
