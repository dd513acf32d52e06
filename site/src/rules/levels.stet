// The routes to play, each with the miller's own way of sailing it.
import ./ferry { Landing }
import ./pail { Aim }
import ./voyage { Kind, Voyage }
import ./water { Leak }

// When to throw and where to aim, which is all that it takes to make a throw or make it again. Once
// it's made, the logbook has it as a Throw.
pub data Toss { tick: Int, aim: Aim }

pub data Level { title: Text, story: Text, leak: Leak, route: List<Landing>, tosses: List<Toss> }

pub fn Level.voyage(self, kind: Kind = :scored) -> Voyage {
  Voyage(@route, @leak, pail_count: kind.pail_count)
}

// How many pails the miller needs.
pub fn Level.par(self) -> Int { @tosses.size }

fn toss(tick: Int, x: Int, y: Int) -> Toss { Toss { tick, aim: Aim.toward(x, y) } }

pub const levels: List<Level> = [
  Level {
    title: "Evensong",
    story: "The bell-ringer is late, and has only one stop to make.",
    leak: :slow,
    route: [:chapel],
    tosses: [toss(0, 640, 160)],
  },
  Level {
    title: "Second Thoughts",
    story: "Out to the willow, and then back for a bun. One good pail can do both.",
    leak: :slow,
    route: [:willow, :bakery],
    tosses: [toss(0, 530, 120)],
  },
  Level {
    title: "The Forgotten Hat",
    story: "The vicar is halfway home when he feels the breeze.",
    leak: :slow,
    route: [:chapel, :orchard, :chapel],
    tosses: [toss(0, 650, 160)],
  },
  Level {
    title: "Across the Pond",
    story: "This is too far for one pail, and the buckets have begun to leak faster.",
    leak: :brisk,
    route: [:willow, :chapel],
    tosses: [toss(0, 510, 120), toss(1955, 640, 160)],
  },
  Level {
    title: "The Cider Run",
    story: "Borrow the sexton's barrow, fill it with apples, and deliver them.",
    leak: :brisk,
    route: [:chapel, :orchard, :inn],
    tosses: [toss(0, 700, 200), toss(1167, 600, 160)],
  },
  Level {
    title: "Gone Fishing",
    story: "These buckets are mostly holes. A wheel that empties on the way up won't come back.",
    leak: :gushing,
    route: [:willow, :heron],
    tosses: [toss(0, 530, 120), toss(1718, 460, 200)],
  },
  Level {
    title: "Crumbs for the Heron",
    story: "It won't eat them, but it likes to be asked.",
    leak: :slow,
    route: [:willow, :bakery, :heron, :willow],
    tosses: [toss(0, 610, 200), toss(2025, 470, 160)],
  },
  Level {
    title: "The Wedding",
    story: "First the vows, then the toasts. Did anyone collect the cake?",
    leak: :gushing,
    route: [:chapel, :inn, :bakery],
    tosses: [toss(0, 650, 120), toss(1738, 670, 160), toss(3620, 450, 160)],
  },
  Level {
    title: "Apple Turnovers",
    story: "The baker keeps running out. Short hops need only part of a pailful.",
    leak: :brisk,
    route: [:bakery, :orchard, :bakery, :orchard],
    tosses: [toss(0, 450, 260), toss(1235, 630, 120)],
  },
  Level {
    title: "Market Day",
    story: "Everybody wants to go somewhere.",
    leak: :brisk,
    route: [:willow, :bakery, :orchard, :inn, :chapel],
    tosses: [toss(0, 530, 120), toss(1223, 650, 160), toss(2826, 590, 120)],
  },
  Level {
    title: "The Last Post",
    story: "Five letters, both ends of the pond, and the light is going.",
    leak: :slow,
    route: [:chapel, :orchard, :bakery, :heron, :willow],
    tosses: [toss(0, 710, 200), toss(2020, 560, 120), toss(3681, 550, 160)],
  },
  Level {
    title: "Cold Feet",
    story: "The groom is every bit as undecided as the wheel.",
    leak: :slow,
    route: [:chapel, :orchard, :inn, :chapel, :inn, :orchard, :chapel],
    tosses: [toss(0, 620, 120), toss(949, 680, 160), toss(3199, 450, 200)],
  },
]
