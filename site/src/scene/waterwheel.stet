// The wheel, its frame and its buckets.
import ../rules/space { Point }
import ../rules/water { bucket_depth, bucket_width }
import ../rules/wheel { Wheel, bucket_capacity, bucket_count, hub, radius }
import ./units { coordinates, degrees, pixels }

pub view Waterwheel(wheel: Wheel, loads: [Int]) {
  <path
    class="frame"
    d="M 548 566 L 600 290 L 652 566 M 557 520 H 643 M 557 520 L 650 560 M 643 520 L 550 560"
  />
  <g class="wheel" transform="translate({coordinates(hub)}) rotate({degrees(wheel.turning)})">
    for spoke in 0..bucket_count {
      <path class="spoke" d="M 0 0 V {-pixels(radius)}" transform="rotate({spoke * 36 + 18})"/>
    }
    <circle class="rim" r={pixels(radius)}/>
    <circle class="rim inner" r="92"/>
    <circle class="drum" r="27"/>
    // One painted mark makes it possible to count the turns.
    <path class="mark" d="M 0 -22 l 8 16 h -16 Z"/>
    <circle class="axle" r="6"/>
  </g>
  for number, mouth in wheel.mouths() key number { <Bucket mouth={mouth} drops={loads[number]}/> }
}

view Bucket(mouth: Point, drops: Int) {
  (top, depth) = (pixels(bucket_width / 2), pixels(bucket_depth))
  bottom = top - 7.0
  level = pixels(bucket_depth * drops / bucket_capacity)
  surface = (bottom + 7.0 * level / depth).round_to(1)

  <g class="bucket" transform="translate({coordinates(mouth)})">
    <path class="inside" d="M {-top} 0 L {-bottom} {depth} H {bottom} L {top} 0 Z"/>
    if drops > 0 {
      <path
        class="load"
        d="M {-bottom} {depth} H {bottom} L {surface} {depth - level} H {-surface} Z"
      />
    }
    <path class="staves" d="M {-top} 0 L {-bottom} {depth} H -4 M 4 {depth} H {bottom} L {top} 0"/>
    <path class="hoop" d="M {-top} 0 H {top}"/>
    <circle class="axle" r="3.5"/>
  </g>
}
