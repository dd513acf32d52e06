// The latest places where drops have hit the pond. They're only for show, and fade by themselves.
import ./rules/water { Water }

const most_ripples = 40

pub data Ripple { key id: Int, x: Int }

pub var recent: List<Ripple> = []
var made = 0

pub fn clear() { @recent = [] }

// Call this just before a tick.
pub fn add_for(water: Water) {
  for drop in water.flight {
    if not drop.flown().is_in_pond() { continue }
    @made += 1
    @recent.push(Ripple { id: @made, x: drop.at.x })
    if @recent.size > most_ripples { _ = @recent.remove(0) }
  }
}
