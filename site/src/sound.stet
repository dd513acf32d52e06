// Whether the page makes sounds, which is remembered.
import storage
import ./speaker { Noise, Speaker }

live setting = storage.slot("sound", true)

pub live is_on = @setting.value

pub fn toggle() { @setting.set(not @is_on) }

pub fn play(noise: Noise) {
  if @is_on { Speaker.play(noise) }
}
