// Finds the point on a grid that best explains a set of arrival times.
//
// The best point has the least sum of absolute residuals. Least squares would let one wrong reading
// drag the location toward itself, and the good readings would then be the ones that look wrong.
import sorted
import ./crust { Depth, Fan, Layers, Paths, Wave, WaveSpeed }
import ./earth { Compass, Position, Vector }

pub const min_stations = 4

pub type GridSpacing = F64 where 0.01 <= it <= 10.0  // km
pub type GridSteps = Int where 1 <= it <= 100

// What the seismologist assumes about an event. The grid is a square at the given depth, which
// reaches `grid_steps` points north, east, south and west of the rough position.
pub data Setup {
  rough_position: Position,
  depth_km: Depth,
  wave_speed_km_s: WaveSpeed,  // down to the first layer
  grid_spacing_km: GridSpacing,
  grid_steps: GridSteps,
  layers: Layers = [],
} where crust.are_in_order(wave_speed_km_s, layers)

// Returns none if the layers are out of order.
pub fn Setup.checked(
  rough_position: Position,
  depth_km: Depth,
  wave_speed_km_s: WaveSpeed,
  grid_spacing_km: GridSpacing,
  grid_steps: GridSteps,
  layers: Layers,
) -> Setup? {
  if not crust.are_in_order(wave_speed_km_s, layers) { return none }
  Setup { rough_position, depth_km, wave_speed_km_s, grid_spacing_km, grid_steps, layers }
}

// When the first wave reached a station.
pub data Reading { position: Position, arrival: Moment }

// In steps from the rough position.
pub data GridPoint { east: Int, north: Int }

pub data Location { point: GridPoint, origin_time: Moment }

pub fn Setup.has_point(self, point: GridPoint) -> Bool {
  -@grid_steps <= point.east <= @grid_steps and -@grid_steps <= point.north <= @grid_steps
}

pub fn Setup.is_on_edge(self, point: GridPoint) -> Bool {
  max(point.east.abs(), point.north.abs()) == @grid_steps
}

// `compass` is the rough position's, which a search works out just once.
fn Setup.source(self, compass: Compass, point: GridPoint) -> Vector {
  compass.point(F64(point.east) * @grid_spacing_km, F64(point.north) * @grid_spacing_km, @depth_km)
}

fn Setup.paths(self) -> Paths { Paths(@wave_speed_km_s, @layers, @depth_km) }

// Layers are flat, but without any, the wave goes straight through the round Earth.
fn Setup.first_wave(self, source: Vector, station: Vector) -> Wave {
  if @layers.is_empty() { return @straight_wave(source, station) }
  @paths().first_wave(source.ground_km_to(station))
}

inline fn Setup.straight_wave(self, source: Vector, station: Vector) -> Wave {
  Wave { seconds: source.km_to(station) / @wave_speed_km_s, phase: :direct }
}

fn Setup.travel_ms(self, source: Vector, station: Vector) -> Int {
  @first_wave(source, station).ms()
}

pub fn Setup.epicentre(self, point: GridPoint) -> Position {
  @source(@rough_position.compass(), point).position()
}

// The first wave that reaches a station from a quake at this point.
pub fn Setup.wave_from(self, point: GridPoint, station: Position) -> Wave {
  @first_wave(@source(@rough_position.compass(), point), station.vector())
}

// How much later the reading is than the location predicts.
pub fn Setup.residual_ms(self, location: Location, reading: Reading) -> Int {
  source = @source(@rough_position.compass(), location.point)
  travel_ms = @travel_ms(source, reading.position.vector())
  reading.arrival.ms() - location.origin_time.ms() - travel_ms
}

// A search's inputs, with the trigonometry done, and the rays traced if there are layers.
type Search { setup: Setup, compass: Compass, arrivals: List<(Vector, Int)>, fan: Fan? }
  claim match @fan {
    some(fan) => not @setup.layers.is_empty() and identical(fan.paths, @setup.paths())
    none => @setup.layers.is_empty()
  }

fn Search.new(setup: Setup, readings: [Reading]) -> Search {
  arrivals = readings.map(reading => (reading.position.vector(), Int(reading.arrival.ms())))
  fan = if setup.layers.is_empty() {
    none
  } else {
    Fan(setup.paths(), distance_bound_km(setup, readings))
  }

  Search { setup, compass: setup.rough_position.compass(), arrivals, fan }
}

// No grid point is farther than this from a station. Too low a figure would only slow the search.
fn distance_bound_km(setup: Setup, readings: [Reading]) -> F64 {
  var farthest_km = 0.0
  for reading in readings {
    farthest_km = max(farthest_km, setup.rough_position.km_to(reading.position))
  }

  farthest_km + 1.5 * F64(setup.grid_steps) * setup.grid_spacing_km
}

// The origin time that each reading gives, if the wave set out from this source.
fn Search.origins(self, source: Vector) -> List<Int> {
  // The search uses the same times as the residuals do.
  claim result == @arrivals.map(((station, ms)) => ms - @setup.travel_ms(source, station))

  fan = @fan
    else return @arrivals.map(((station, ms)) => ms - @setup.straight_wave(source, station).ms())

  // This takes about half as long as it would in one pass, since the processor overlaps the steps.
  distances = @arrivals.map(((station, _)) => source.ground_km_to(station))
  List.filled_by(@arrivals.size, at => @arrivals[at].1 - fan.first_wave(distances[at]).ms())
}

// The best origin time for one point, and the sum of absolute residuals that it leaves.
data Fit { origin_ms: Int, misfit_ms: Int }

fn Search.fit(self, point: GridPoint) -> Fit {
  claim result.misfit_ms == @arrivals.sum(((station, ms)) => {
    (ms - @setup.travel_ms(@setup.source(@compass, point), station) - result.origin_ms).abs()
  })

  var origins = @origins(@setup.source(@compass, point))
  origin_ms = median(edit origins)
  Fit { origin_ms, misfit_ms: origins.sum(ms => (ms - origin_ms).abs()) }
}

// Reorders the values. Of an even number, it's halfway between the middle two.
fn median(edit values: [Int]) -> Int {
  claim is_permutation(values, old values)

  middle = values.size / 2
  sorted.select_nth(edit values, middle, (a, b) => a < b)
  if values.size % 2 == 1 { return values[middle] }
  lower = values[..middle].max() else panic("there are at least two values")
  (lower + values[middle]).floor_div(2)
}

// Of points that fit equally well, the one nearest the rough position is chosen.
fn Search.best_point(self) -> GridPoint {
  claim @setup.has_point(result)
  claim every other: GridPoint {
    if @setup.has_point(other) { @is_no_worse(result, other) }
  }

  steps = @setup.grid_steps
  var best = GridPoint { east: 0, north: 0 }
  var least = @fit(best).misfit_ms
  for north in -steps..steps + 1 {
    invariant @setup.has_point(best) and least == @fit(best).misfit_ms

    for east in -steps..steps + 1 {
      // No point that has been visited is better than the best so far.
      invariant every seen: GridPoint {
        if @setup.has_point(seen) and (seen.north, seen.east) < (north, east) {
          @is_no_worse(best, seen)
        }
      }

      point = GridPoint { east, north }
      misfit = @fit(point).misfit_ms
      if misfit < least or (misfit == least and point.is_nearer_than(best)) {
        best = point
        least = misfit
      }
    }
  }

  best
}

// The point fits better than the other, or as well and is no farther from the rough position.
spec fn Search.is_no_worse(self, point: GridPoint, other: GridPoint) -> Bool {
  (@fit(point).misfit_ms, point.steps_squared()) <= (@fit(other).misfit_ms, other.steps_squared())
}

spec fn GridPoint.steps_squared(self) -> Int { @east * @east + @north * @north }

fn GridPoint.is_nearer_than(self, other: GridPoint) -> Bool {
  @east * @east + @north * @north < other.east * other.east + other.north * other.north
}

pub fn locate(setup: Setup, readings: [Reading]) -> Location? {
  claim (result is not none) == (readings.size >= 4)
  claim if result is some(location) { is_best_location(setup, readings, location) }

  // The misfit that the search makes least is the sum of the residuals that analysts are shown.
  claim if result is some(location) {
    readings.sum(reading => setup.residual_ms(location, reading).abs())
      == Search(setup, readings).fit(location.point).misfit_ms
  }

  if readings.size < min_stations { return none }
  search = Search(setup, readings)
  point = search.best_point()
  location = Location { point, origin_time: Moment.from_ms(search.fit(point).origin_ms) }
  prove every at, reading in readings {
    (station, ms) = search.arrivals[at]
    setup.residual_ms(location, reading)
      == ms
        - setup.travel_ms(setup.source(search.compass, point), station)
        - search.fit(point).origin_ms
  }

  location
}

// The location is on the grid, with the origin time that was fitted for its point. No other point
// there fits the readings better, and none that fits as well is nearer the rough position.
pub spec fn is_best_location(setup: Setup, readings: [Reading], location: Location) -> Bool {
  search = Search(setup, readings)
  setup.has_point(location.point)
    and location.origin_time.ms() == search.fit(location.point).origin_ms
    and every other: GridPoint {
      if setup.has_point(other) { search.is_no_worse(location.point, other) }
    }
}
