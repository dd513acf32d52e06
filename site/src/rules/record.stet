// The player's best results.
import json { Json }
import ./levels { Level, levels }
import ./play { Play }

// A star is for finishing with no more pails than the miller.
pub type Award = unfinished | finished | starred

pub fn award_for(level: Level, pails: Int) -> Award {
  claim result != :unfinished and (result == :starred) == (pails <= level.tosses.size)

  if pails <= level.par() { :starred } else { :finished }
}

// The fewest pails that each route has been finished with, by its title.
pub type Record { pub readonly fewest_pails: Map<Text, Int> = Map() }
pub Record is Json

pub fn Record.new() -> Record {
  claim result.fewest_pails.is_empty()

  Record {}
}

// Whether this is the earlier record with the play's result noted. A play has a result only if the
// player has made every call of its route, and wasn't practicing.
pub spec fn Record.has_noted(self, was: Record, play: Play) -> Bool {
  (level, pails) = (levels[play.level_number], play.log.throws.size)
  if play.kind != :scored or play.log.calls.size < level.route.size { return identical(self, was) }

  @fewest_pails.get(level.title) == min(pails, was.fewest_pails.get(level.title) else pails)
    and every other: Text {
      other == level.title or @fewest_pails.get(other) == was.fewest_pails.get(other)
    }
}

// This is the only way for other files to change a record.
pub fn Record.note_finish(edit self, play: Play) {
  claim @has_noted(old self, play)

  // Whatever it's called, a voyage that had extra pails never changes a result.
  claim if play.log.voyage.pail_count > 3 { identical(self, old self) }

  if play.kind != :scored or not play.log.voyage.is_finished() { return }
  @note(play.level().title, play.log.voyage.pails_thrown())
}

fn Record.note(edit self, title: Str, pails: Int) {
  // A result is kept only if it's the first or the best, and no other route's is touched.
  claim @fewest_pails.get(title) == min(pails, (old @fewest_pails).get(title) else pails)
  claim every other: Text {
    other == title or @fewest_pails.get(other) == (old @fewest_pails).get(other)
  }

  // Playing a route again, however badly, never loses a star.
  claim every level: Level {
    if old @award(level) == :starred { @award(level) == :starred }
  }

  @fewest_pails[title] = min(pails, @fewest_pails.get(title) else pails)
}

pub fn Record.award(self, level: Level) -> Award {
  claim (result == :unfinished) == not @fewest_pails.has(level.title)
  claim (result == :starred)
    == (@fewest_pails.get(level.title) is some(pails) and pails <= level.tosses.size)

  award_for(level, @fewest_pails.get(level.title) else return :unfinished)
}

pub fn Record.stars(self) -> Int { levels.count(level => @award(level) == :starred) }

// The route to open the page at.
pub fn Record.first_unfinished(self) -> Int {
  levels.find_where(level => @award(level) == :unfinished) else 0
}
