// Which directions around an event still lack a station.
import ./earth { Azimuth, full_turn }

// An arc around some direction, by how far it reaches to each side. Its two ends aren't part of it.
pub data Gap { left: Int, right: Int }

pub fn Gap.width(self) -> Int { @left + @right }

// No covered direction is inside the arc.
spec fn is_uncovered(covered: [Azimuth], direction: Azimuth, gap: Gap) -> Bool {
  every taken in covered {
    [taken - full_turn, taken, taken + full_turn].all(angle => {
      not (direction - gap.left < angle < direction + gap.right)
    })
  }
}

fn clockwise(from: Azimuth, to: Azimuth) -> Azimuth { (to - from).floor_mod(full_turn) }

// The widest uncovered arc that a direction is in. It has no width if the direction is covered, and
// is the whole circle if nothing is.
pub fn gap_around(covered: [Azimuth], direction: Azimuth) -> Gap {
  claim 0 <= result.left and 0 <= result.right and result.width() <= full_turn
  claim is_uncovered(covered, direction, result)

  // A covered direction isn't in the gap that it borders.
  claim if covered.has(direction) {
    result.width() == 0
  } else {
    0 < result.left and 0 < result.right
  }

  // Each end is a covered direction, so the arc isn't just the right width, but in the right place.
  claim if not covered.is_empty() {
    covered.has((direction - result.left).floor_mod(full_turn))
      and covered.has((direction + result.right).floor_mod(full_turn))
  }

  claim every other: Gap {
    if 0 < other.left
        and 0 < other.right
        and other.left + other.right <= full_turn
        and is_uncovered(covered, direction, other) {
      other.left + other.right <= result.width()
    }
  }

  Gap {
    left: covered.map(taken => clockwise(taken, direction)).min() else full_turn / 2,
    right: covered.map(taken => clockwise(direction, taken)).min() else full_turn / 2,
  }
}

// The widest angle between neighbouring directions, which seismologists call the azimuthal gap.
pub fn azimuthal_gap(covered: [Azimuth]) -> Int {
  ordered = covered.sorted()
  [first, ..] = ordered else return full_turn
  var widest = first + full_turn - ordered[ordered.size - 1]
  for at in 1..ordered.size { widest = max(widest, ordered[at] - ordered[at - 1]) }

  widest
}

// A station as it's seen from the event. One that's right above it has no azimuth.
pub data Bearing { azimuth: Azimuth?, distance_m: Int }

// The uncovered arc that the station is in. Without a direction, it's in none.
pub fn Bearing.gap(self, covered: [Azimuth]) -> Gap {
  if @azimuth is some(direction) {
    gap_around(covered, direction)
  } else {
    Gap { left: 0, right: 0 }
  }
}

// Returns the position of the candidate that's in the widest gap. Of several, it's the one farthest
// from a covered direction, then the nearest, and then the first.
pub fn choose(covered: [Azimuth], candidates: [Bearing]) -> Int? {
  claim (result is none) == candidates.is_empty()
  claim if result is some(chosen) {
    0 <= chosen < candidates.size and every other in candidates {
      other.gap(covered).width() <= candidates[chosen].gap(covered).width()
    }
  }

  candidates.find_min_by(candidate => {
    gap = candidate.gap(covered)
    (-gap.width(), -min(gap.left, gap.right), candidate.distance_m)
  })
}
