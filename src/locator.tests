import random
import ./crust { Layer }
import ./samples { arrival_at, origin_time, setup }

// Exact readings of a quake, at the first few sample stations.
fn readings_of(quake: Position, count: Size = 8) -> List<Reading> {
  samples.stations.first_items(count).map(station => {
    Reading { position: station.position, arrival: arrival_at(station.position, quake) }
  })
}

fn located(readings: [Reading]) -> Location {
  locate(setup, readings) else panic("there are enough readings")
}

test "there's no location from fewer than four readings" {
  count = each(0..9)
  expect (locate(setup, readings_of(samples.quake, count)) is not none) == (count >= 4)
}

type Step = Int where -20 <= it <= 20

test "a quake at a grid point is found exactly" (east: Step, north: Step) {
  point = GridPoint { east, north }
  location = located(readings_of(setup.epicentre(point)))
  expect location.point == point
  expect (location.origin_time - origin_time).ms().abs() <= 1
}

test "one wrong reading doesn't move the location, and is the only one that fits badly" {
  var readings = readings_of(samples.quake)
  (wrong, error) = (each(0..8), each(3s, -3s, 1h, -8760h))
  readings[wrong].arrival += error

  location = located(readings)
  expect setup.epicentre(location.point).km_to(samples.quake) < 1.5
  for at, reading in readings {
    expect (setup.residual_ms(location, reading).abs() > 250) == (at == wrong)
  }
}

test "a quake outside the grid is put on its edge" {
  expect setup.is_on_edge(located(readings_of(Position { latitude: 46.0, longitude: -74.5 })).point)
  expect not setup.is_on_edge(located(readings_of(samples.quake)).point)
}

test "readings that fit every point equally well leave the event at its rough position" {
  same = readings_of(samples.quake)[0]
  expect located([same, same, same, same]).point == GridPoint { east: 0, north: 0 }
}

// Stations at just two places fix the quake along the line between them, and not across it. So a
// whole row or column ties, and its nearest point is neither the first tried nor the last.
test "of points that fit equally well, the one nearest the rough position is chosen" {
  // Only on the equator is a place at the same latitude due east.
  rough_position = Position { latitude: 0.0, longitude: 0.0 }
  grid = Setup { ..setup, rough_position, grid_spacing_km: 0.05, grid_steps: 6 }
  steps = each(-4, 4)
  (places, nearest, ends) = each(
    (
      [(0.5, 0.0), (-0.5, 0.0)],
      GridPoint { east: 0, north: steps },
      [-6, 6].map(east => GridPoint { east, north: steps }),
    ),
    (
      [(0.0, 0.5), (0.0, -0.5)],
      GridPoint { east: steps, north: 0 },
      [-6, 6].map(north => GridPoint { east: steps, north }),
    ),
  )

  readings = (places[..] + places).map(((latitude, longitude)) => {
    position = Position { latitude, longitude }
    Reading { position, arrival: arrival_at(position, grid.epicentre(nearest)) }
  })

  expect ends.all(end => least_misfit_ms(grid, end, readings) == 0)
  expect locate(grid, readings)?.point == nearest
}

test "the median of an even number is halfway between the middle two" {
  var values: List<Int> = [9, -40, 1, 3]
  expect median(edit values) == 2
}

// This is what makes it the best origin time. `select_nth` claims too little for a proof.
test "no more than half of the values are on either side of their median" (seed: u64) {
  var rng = random.new(seed)
  (size, spread) = (4 + rng.below(197), [3, 100_000][rng.below(2)])
  values = List.filled_by(size, _ => rng.below(spread) - spread / 2)
  var reordered = copy values
  middle = median(edit reordered)
  expect values.count(value => value < middle) <= size / 2
  expect values.count(value => value > middle) <= size / 2
}

type Delay = Int where -5_000 <= it <= 5_000

// The least misfit that any origin time gives a point. One reading is always fitted exactly at the
// least, so this tries each in turn, and needs no median.
fn least_misfit_ms(grid: Setup, point: GridPoint, readings: [Reading]) -> Int {
  residuals = readings.map(reading => grid.residual_ms(Location { point, origin_time }, reading))
  residuals.map(shift => residuals.sum(ms => (ms - shift).abs())).min() else panic("no readings")
}

test "no point and origin time fit noisy readings better" (
  delays: [Delay; 8],
  dropped: u8,
  is_layered: Bool,
) {
  var readings = readings_of(samples.quake, 8 - Int(dropped % 5))
  for at in 0..readings.size { readings[at].arrival += Duration.from_ms(delays[at]) }

  // The nearer stations get the direct wave, and the farther ones a head wave.
  layers = [Layer { top_km: 5.0, speed_km_s: 6.1 }, Layer { top_km: 15.0, speed_km_s: 8.0 }]
  grid = Setup {
    ..setup,
    grid_spacing_km: 5.0,
    grid_steps: 4,
    layers: layers.first_items(if is_layered { 2 } else { 0 }),
  }

  location = locate(grid, readings) else panic("there are enough readings")
  misfit = readings.sum(reading => grid.residual_ms(location, reading).abs())
  for east in -4..=4 {
    for north in -4..=4 {
      expect misfit <= least_misfit_ms(grid, GridPoint { east, north }, readings)
    }
  }
}

test "any setup and any stations give a place on the Earth" (any_setup: Setup, at: [Position; 4]) {
  grid = Setup { ..any_setup, grid_steps: min(any_setup.grid_steps, 5) }
  location = locate(grid, at.map(position => Reading { position, arrival: origin_time }))
    else panic("there are enough readings")
  expect grid.epicentre(location.point).km_to(grid.rough_position) < 71.0
}
