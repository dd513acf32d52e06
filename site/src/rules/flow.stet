// The ways that water can go in one tick, as words for claims. None of this is ever run.
import ./pail { Drop, pond_surface }
import ./space { Point }
import ./water { Water, bucket_depth, bucket_width }
import ./wheel { bucket_capacity, bucket_count }

// Where the buckets' mouths are before a tick and after it.
pub spec data Sweep { before: List<Point>, after: List<Point> }
  where before.size == bucket_count and after.size == bucket_count

// Whether the drop goes down through this bucket's mouth.
spec fn Sweep.meets(self, drop: Drop, bucket: Int) -> Bool {
  0 <= bucket < bucket_count
    and (drop.next_x() - @after[bucket].x).abs() * 2 <= bucket_width
    and drop.at.y < @before[bucket].y
    and drop.next_y() >= @after[bucket].y
}

spec fn Sweep.meets_first(self, drop: Drop, bucket: Int) -> Bool {
  @meets(drop, bucket) and every other in 0..bucket { not @meets(drop, other) }
}

spec fn Sweep.misses(self, drop: Drop) -> Bool {
  every bucket in 0..bucket_count { not @meets(drop, bucket) }
}

spec fn Sweep.is_at_hole(self, drop: Drop, bucket: Int) -> Bool {
  0 <= bucket < bucket_count
    and drop.at.x == @after[bucket].x
    and drop.at.y == @after[bucket].y + bucket_depth
}

spec fn reaches_pond(drop: Drop) -> Bool { drop.next_y() >= pond_surface }

// What a bucket holds once it has caught the drops that come to it, as far as there's room.
spec fn Sweep.filled(self, bucket: Int, was: Water, drops: [Drop]) -> Int {
  require 0 <= bucket < was.buckets.size

  min(was.buckets[bucket].drops + drops.count(drop => @meets_first(drop, bucket)), bucket_capacity)
}

// The pond gains only drops that reach its surface, and gains all of those that meet no bucket.
spec fn Sweep.is_ponds_share(self, gain: Int, drops: [Drop]) -> Bool {
  drops.count(drop => reaches_pond(drop) and @misses(drop)) <= gain <= drops.count(reaches_pond)
}

// A drop that meets neither a bucket nor the pond flies on.
spec fn Sweep.loses_none(self, drops: [Drop], flight: [Drop]) -> Bool {
  every drop in drops {
    if @misses(drop) and not reaches_pond(drop) {
      any later in flight { later.is_tick_after(drop) }
    }
  }
}

// Whether the water is one tick on from what it was. A bucket catches what comes to it, and leaks
// one drop at most. Each drop in the air has flown there, or has just leaked from its hole.
pub spec fn Sweep.is_tick_after(self, now: Water, was: Water) -> Bool {
  @is_ponds_share(now.pond - was.pond, was.flight)
    and @loses_none(was.flight, now.flight)
    and every bucket in 0..bucket_count {
      0 <= @filled(bucket, was, was.flight) - now.buckets[bucket].drops <= 1
    }
    and every drop in now.flight {
      any earlier in was.flight { drop.is_tick_after(earlier) } or any bucket in 0..bucket_count {
        @is_at_hole(drop, bucket) and now.buckets[bucket].drops < @filled(bucket, was, was.flight)
      }
    }
}

// The first part of a tick, once these drops have flown.
pub spec fn Sweep.has_flown(self, drops: [Drop], was: Water, now: Water) -> Bool {
  require now.buckets.size == bucket_count and was.buckets.size == bucket_count

  @is_ponds_share(now.pond - was.pond, drops)
    and @loses_none(drops, now.flight)
    and every bucket in 0..bucket_count { now.buckets[bucket].drops == @filled(bucket, was, drops) }
    and every drop in now.flight {
      any earlier in was.flight { drop.is_tick_after(earlier) }
    }
}

// The second part, once this many buckets have had their chance to leak.
pub spec fn Sweep.has_leaked(self, count: Int, was: Water, now: Water) -> Bool {
  now.pond == was.pond
    and every bucket in 0..bucket_count {
      0
        <= was.buckets[bucket].drops - now.buckets[bucket].drops
        <= (if bucket < count { 1 } else { 0 })
    }
    and every drop in was.flight { now.flight.has(drop) }
    and every drop in now.flight {
      was.flight.has(drop) or any bucket in 0..bucket_count {
        @is_at_hole(drop, bucket) and now.buckets[bucket].drops < was.buckets[bucket].drops
      }
    }
}
