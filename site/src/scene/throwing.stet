// The miller, the arc that a throw would take, and the water in the air.
import ../ripples { Ripple }
import ../rules/pail { Aim, Drop, pond_surface }
import ./units { coordinates, pixels }

// The spare pails are stacked, since there's room for only two behind the miller.
const spare_places = [(131, 266), (154, 266), (131, 247), (154, 247), (142, 228)]

pub view Miller(pails_left: Int, has_thrown: Bool, is_aiming: Bool) {
  // The pail in hand is one of those that are left.
  for spare in 1..pails_left {
    (x, y) = spare_places[spare - 1]
    <g transform="translate({x} {y}) scale(0.8)"><Pail/></g>
  }
  <g class="miller" class.aiming={is_aiming} transform="translate(184 276)">
    <path class="legs" d="M -6 -24 l -3 21 h 5 M 5 -24 l 4 21 h 5"/>
    <g class="body">
      <path class="smock" d="M -13 -20 l 3 -30 q 10 -10 20 0 l 4 30 Z"/>
      <path class="apron" d="M 2 -42 h 9 l 3 24 h -13 Z"/>
      <circle class="face" cx="1" cy="-64" r="9"/>
      <path class="hat" d="M -14 -67 h 30 l -8 -4 q -7 -13 -15 0 Z"/>
      // The key starts the swing again with each throw.
      <g class="arm" class.swung={has_thrown} key={pails_left}>
        <path class="sleeve" d="M 0 -48 l 12 6 l 10 -6"/>
        if pails_left > 0 { <g transform="translate(26 -50) rotate(25)"><Pail/></g> }
      </g>
    </g>
  </g>
}

view Pail() {
  <path class="pail" d="M -11 -10 l 3 21 h 16 l 3 -21 Z"/>
  <path class="handle" d="M -11 -10 q 11 -16 22 0"/>
}

pub view Arc(aim: Aim) {
  <path class="arc" d={arc_of(aim)}/>
  <g class="target" transform="translate({aim.x} {aim.y})">
    <ellipse rx="34" ry="40"/>
    <path d="M -9 0 h 18 M 0 -9 v 18"/>
  </g>
}

// Where this pail was aimed on the last try, so that the next can be a little different.
pub view EarlierAim(aim: Aim) {
  <path
    class="earlier-aim"
    transform="translate({aim.x} {aim.y})"
    d="M -6 -6 l 12 12 M 6 -6 l -12 12"
  />
}

// This has a dot for every fifth tick of the flight of the spray's middle.
fn arc_of(aim: Aim) -> Text {
  var drop = aim.middle_drop(), path = ""
  while not drop.is_in_pond() {
    for _ in 0..5 { drop = drop.flown() }
    path.add("M {coordinates(drop.at)} h 0 ")
  }

  path
}

// One path holds all the drops. Each is a streak, as long as its last tick's move.
pub view Spray(drops: [Drop]) {
  streaks = drops.map(drop => {
    "M {coordinates(drop.at)} l {-pixels(drop.velocity.x)} {-pixels(drop.velocity.y)}"
  })

  <path class="spray" d={streaks.join(" ")}/>
}

pub view Ripples(ripples: [Ripple]) {
  for ripple in ripples {
    <ellipse class="ripple" cx={pixels(ripple.x)} cy={pixels(pond_surface)} rx="18" ry="4"/>
  }
}
