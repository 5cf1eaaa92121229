fn toward(azimuth: Azimuth?, distance_m: Int = 1000) -> Bearing { Bearing { azimuth, distance_m } }

test "with nothing covered, the nearest station is chosen" {
  expect choose([], [toward(0, 30), toward(900, 10), toward(1800, 20)]) == 1
  expect choose([], []) is none
}

test "with one direction covered, the station most opposite is chosen" {
  expect choose([100], [toward(200), toward(1800), toward(2100)]) == 1
}

test "the edge of a wide gap beats the middle of a narrower one" {
  expect choose([0, 1500], [toward(750), toward(1510)]) == 1
}

test "a gap with no station in it is passed over" {
  expect choose([0, 400, 1400], [toward(200), toward(900)]) == 1
}

test "a gap may span north, and the directions may come in any order" {
  expect gap_around([1800, 3000, 900, 1800], 3500) == Gap { left: 500, right: 1000 }
  expect azimuthal_gap([1800, 3000, 900, 1800]) == 1500
}

test "a station in a covered direction comes last, but is still offered" {
  expect choose([0, 10], [toward(0), toward(5)]) == 1
  expect choose([0, 10], [toward(0)]) == 0
}

test "a station in no direction comes after those in a gap, but is still offered" {
  expect choose([], [toward(none, 0), toward(900)]) == 1
  expect choose([900], [toward(900), toward(none, 0)]) == 1
}

test "within a gap, the direction counts first, then the distance, then the order of entry" {
  expect choose([0], [toward(1700, 10), toward(1800, 90)]) == 1
  expect choose([0], [toward(1700, 90), toward(1900, 10), toward(1700, 20)]) == 1
  expect choose([0], [toward(100), toward(1900), toward(1700), toward(1900)]) == 1
}

test "the azimuthal gap is one more than the longest run of uncovered directions" (
  covered: List<Azimuth>,
) {
  var run = 0, longest = 0
  for angle in 0..2 * full_turn {
    run = if covered.has(angle % full_turn) { 0 } else { run + 1 }
    longest = max(longest, run)
  }

  expect azimuthal_gap(covered) == min(longest + 1, full_turn)
}
