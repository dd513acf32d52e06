// Whether the page makes sounds, which is remembered.
import storage
import ./rules/pail { pailful }
import ./rules/voyage { Voyage }
import ./speaker { Noise, Speaker }

live setting = storage.slot("sound", true)

pub live is_on = @setting.value

pub fn toggle() { @setting.set(not @is_on) }

pub fn play(noise: Noise) {
  if @is_on { Speaker.play(noise) }
}

// The counts whose changes can be heard. They're kept over a tick in place of the whole voyage.
pub data Tally { pails_left: Int, in_buckets: Int, calls: Int }

pub fn Tally.new(voyage: Voyage) -> Tally {
  Tally {
    pails_left: voyage.pails_left,
    in_buckets: voyage.water.in_buckets(),
    calls: voyage.calls,
  }
}

// Plays the sounds of the tick that has just brought the voyage here.
pub fn play_tick(before: Tally, voyage: Voyage) {
  now = Tally(voyage)
  if now.pails_left < before.pails_left { play(:slosh) }
  if now.in_buckets > before.in_buckets { play(:plink(F64(before.in_buckets) / F64(pailful))) }
  if now.calls > before.calls {
    play(:bell(now.calls - 1))
    if voyage.is_finished() { play(:peal) }
  }
}
