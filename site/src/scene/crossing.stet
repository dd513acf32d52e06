// The landings, and the ferry on its rope.
import ../rules/ferry { Landing, reach }
import ./units { across, pixels }

// The lane on the water shows how close the ferry has to be.
pub view Jetty(landing: Landing, is_next: Bool) {
  <g class="jetty" class.next={is_next} transform="translate({across(landing.position())} 0)">
    <rect class="lane" x={-pixels(reach)} y="552" width={pixels(2 * reach)} height="208"/>
    <path class="piles" d="M -34 548 v 16 M 34 548 v 16 M -34 548 v -12 M 34 548 v -12"/>
    <path class="deck" d="M -40 549 h 80"/>
    <rect class="sign" x="-66" y="510" width="132" height="27" rx="6"/>
    <text class="title" y="529.5">{landing.title}</text>
    <text class="short" y="533">{landing.name}</text>
  </g>
}

// The rope is a loop. It goes from the wheel's drum round a pulley on each bank, and the ferry is
// tied to its lower strand.
pub view Rope(position: Int) {
  <path
    class="rope"
    d="M 627 290 L 606 566 Q 605 576 595 576 H 30 a 9 9 0 0 0 0 18 H 1170 a 9 9 0 0 0 0 -18 H 605 Q 595 576 594 566 L 573 290"
    stroke-dashoffset={-pixels(position)}
  />
  for x in [30, 1170] { <circle class="pulley" cx={x} cy="585" r="7"/> }
}

pub view Ferry(position: Int, passengers: Int) {
  <g class="ferry" transform="translate({across(position)} 606)">
    <ellipse class="shadow" cy="3" rx="42" ry="5"/>
    <g class="boat">
      <path class="mast" d="M 0 -14 v -34"/>
      <circle cy="-50" r="24" fill="url(#glow)"/>
      // The key makes the lantern flare again at each call.
      if passengers > 0 { <circle class="flare" key={passengers} cy="-50" r="70"/> }
      <circle class="lamp" cy="-50" r="5"/>
      for seat in 0..passengers {
        <g class="passenger coat-{seat % 3}" transform="translate({seat_offset(seat)} -15)">
          <path d="M -4.5 0 v -7 a 4.5 4.5 0 0 1 9 0 v 7 Z"/>
          <circle cy="-15" r="3.6"/>
        </g>
      }
      <path class="hull" d="M -42 -21 Q 0 -11 42 -21 Q 36 2 24 2 H -24 Q -36 2 -42 -21 Z"/>
      <path class="stripe" d="M -40 -18 Q 0 -8 40 -18"/>
    </g>
  </g>
}

// Passengers sit on alternate sides of the mast, from the middle outward.
fn seat_offset(seat: Int) -> Int {
  (if seat % 2 == 0 { 1 } else { -1 }) * (7 + seat / 2 * 9)
}
