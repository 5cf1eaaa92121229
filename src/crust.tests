import random

fn layers_of(pairs: [(Top, WaveSpeed)]) -> List<Layer> {
  pairs.map(((top_km, speed_km_s)) => Layer { top_km, speed_km_s })
}

test "a head wave doesn't arrive inside its critical distance, though its formula would be early" {
  on_the_mantle = Paths(6.2, layers_of([(36.0, 8.2)]), 36.0)  // That distance is 41.6 km.
  expect (on_the_mantle.first_wave(0.0).seconds - 36.0 / 6.2).abs() < 1e-9
  expect [0.0, 41.0, 42.0].map(km => on_the_mantle.first_wave(km).phase)
    == [:direct, :direct, :head]
}

// The angles are those of a triangle of 3, 4 and 5, so both waves take 4 s to go 12 km.
test "an exact tie is direct" {
  paths = Paths(3.0, layers_of([(3.0, 5.0)]), 0.0)
  expect (paths.first_wave(12.0).seconds - 4.0).abs() < 1e-9
  expect [12.0, 12.001].map(km => paths.first_wave(km).phase) == [:direct, :head]
}

test "a source that's just under a boundary sends a direct wave, as early as one on it sends a head" {
  (top_km, below_km) = each((36.0, 36.00000000000001), (5e-324, 1e-323))
  layers = layers_of([(top_km, 8.2)])
  on = Paths(6.2, layers, top_km).first_wave(300.0)
  under = Paths(6.2, layers, below_km).first_wave(300.0)
  expect (on.phase, under.phase) == (:head, :direct) and (on.seconds - under.seconds).abs() < 1e-6
}

// What follows is a plain model, from README.md's account of the waves. It lays out each wave's
// path, and adds up lengths divided by speeds. It has no marks, slownesses or delays.
data Ground { surface_speed: WaveSpeed, layers: List<Layer>, depth_km: Depth }

// The height and the speed of each layer's part that's between two depths, shallowest first.
fn Ground.slices(self, upper_km: F64, lower_km: F64) -> List<(F64, F64)> {
  tops = [0.0][..] + @layers.map(it => F64(it.top_km)) + [F64.infinity()]
  speeds = [F64(@surface_speed)][..] + @layers.map(it => F64(it.speed_km_s))
  List
    .filled_by(
      speeds.size,
      at => (min(lower_km, tops[at + 1]) - max(upper_km, tops[at]), speeds[at]),
    )
    .filter(((height, _)) => height > 0.0)
}

// The distance and the time across some slices, for a ray that has this sine at this speed.
fn cross(slices: [(F64, F64)], sine: F64, at_speed: F64) -> (F64, F64) {
  angles = slices.map(((height, speed)) => (height, speed, (sine * speed / at_speed).asin()))
  (
    angles.sum(((height, _, angle)) => height * angle.tan()),
    angles.sum(((height, speed, angle)) => height / angle.cos() / speed),
  )
}

// Aims by the angle at the source, and then joins the source to where that ray leaves its layer.
fn Ground.direct_seconds(self, km: F64) -> F64 {
  slices = @slices(0.0, @depth_km)
  (height, speed) = slices.last() else return km / @surface_speed
  overhead = slices[..slices.size - 1]
  var steep = 0.0, flat = 90.0.to_radians()
  for _ in 0..60 {
    angle = (steep + flat) / 2.0
    if height * angle.tan() + cross(overhead, angle.sin(), speed).0 < km {
      steep = angle
    } else {
      flat = angle
    }
  }

  (overhead_km, seconds) = cross(overhead, steep.sin(), speed)
  seconds + height.hypot(km - overhead_km) / speed
}

fn Ground.head_seconds(self, km: F64) -> List<F64> {
  @layers.filter(layer => layer.top_km >= @depth_km).filter_map(layer => {
    down_and_up = @slices(@depth_km, layer.top_km) + @slices(0.0, layer.top_km)
    (critical_km, seconds) = cross(down_and_up, 1.0, layer.speed_km_s)
    if km >= critical_km { seconds + (km - critical_km) / layer.speed_km_s } else { none }
  })
}

// Small sizes are as likely as large ones.
fn size_between(edit rng: random.Rng, least: F64, most: F64) -> F64 {
  least * (most / least).pow(rng.float())
}

// Its layers may be a millimetre thick, or differ little in speed. Its source is often at the
// surface, on a boundary or just under one.
fn any_ground(edit rng: random.Rng) -> Ground {
  count = rng.below(9)
  (shallowest, fastest) = ([1e-6, 1.0][rng.below(2)], [0.1001, 8.0, 20.0][rng.below(3)])
  tops = List.filled_by(count, _ => size_between(edit rng, shallowest, 799.0)).sorted_by(it => it)
  speeds = List.filled_by(count + 1, _ => size_between(edit rng, 0.1, fastest)).sorted_by(it => it)
  boundary = rng.choice(tops) else 10.0
  depths = [0.0, boundary, boundary + 1e-9, size_between(edit rng, shallowest, 800.0), 800.0]
  Ground {
    surface_speed: speeds[0],
    layers: List.filled_by(count, at => Layer { top_km: tops[at], speed_km_s: speeds[at + 1] }),
    depth_km: depths[rng.below(5)],
  }
}

fn Ground.paths(self) -> Paths { Paths(@surface_speed, @layers, @depth_km) }

const antipode_km = 20_016.0

// The 0.6 ms is what `marks_per_root_km` allows in the slowest rock, before a time is rounded.
test "in any crust, the first wave is within 0.6 ms of a plain model's" (seed: u64) {
  var rng = random.new(seed)
  ground = any_ground(edit rng)
  paths = ground.paths()
  for km in List.filled_by(100, _ => size_between(edit rng, 1e-6, antipode_km))
      + [0.0, antipode_km] {
    direct = ground.direct_seconds(km)
    head = ground.head_seconds(km).min_by(it => it) else F64.infinity()
    wave = paths.first_wave(km)
    expect -0.0006 < wave.seconds - min(direct, head) < 1e-6
    if direct <= head { expect wave.phase == :direct or head - direct < 1e-9 }
    if head < direct - 0.0006 { expect wave.phase == :head }
  }
}

test "a fan gives its paths' waves, however far out it was traced" (seed: u64) {
  var rng = random.new(seed)
  paths = any_ground(edit rng).paths()
  fan = Fan(paths, 0.5)
  for at in 0..100 {
    expect fan.first_wave(F64(at) / 100.0) == paths.first_wave(F64(at) / 100.0)
  }
}

// This doesn't look at the rule. A wave that was made up, or left out, would make the time jump.
test "no wave outruns the fastest rock, or is later than one that goes on along the ground" (
  seed: u64,
) {
  var rng = random.new(seed)
  ground = any_ground(edit rng)
  (paths, fastest) = (ground.paths(), ground.layers.last()?.speed_km_s else ground.surface_speed)
  var km = 0.0, seconds = paths.first_wave(0.0).seconds
  while km < antipode_km {
    step_km = 0.001 + km * 0.05
    later = paths.first_wave(km + step_km).seconds
    expect -0.0006 < later - seconds < step_km / ground.surface_speed + 0.0006
    expect later > (km + step_km).hypot(ground.depth_km) / fastest - 0.0006
    (km, seconds) = (km + step_km, later)
  }
}
