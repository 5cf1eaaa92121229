// How long the first wave takes through flat layers, each of which is faster than the one overhead.
// Distances are along the ground from the epicentre.
//
// What a search calls for every station and grid point is `inline`, here and in earth, so that even
// a development build locates the largest event within its second.

pub type WaveSpeed = F64 where 0.1 <= it <= 20.0  // km/s
pub type Depth = F64 where 0.0 <= it <= 800.0     // km
pub type Top = F64 where 0.0 < it <= 800.0        // km

// It reaches down to the next layer's top, and the last one has no bottom.
pub data Layer { top_km: Top, speed_km_s: WaveSpeed }

// Shallowest first.
pub type Layers = List<Layer> where it.size <= 8, "may have at most 8 layers"

// Each layer is deeper and faster than the one overhead.
pub fn are_in_order(surface_speed_km_s: WaveSpeed, layers: [Layer]) -> Bool {
  every at, layer in layers {
    if at == 0 {
      layer.speed_km_s > surface_speed_km_s
    } else {
      layer.top_km > layers[at - 1].top_km and layer.speed_km_s > layers[at - 1].speed_km_s
    }
  }
}

pub type Phase = direct | head
pub data Wave { seconds: F64, phase: Phase }

pub inline fn Wave.ms(self) -> Int {
  (@seconds * 1000.0).round().to_int() else panic("a wave crosses the Earth in days at most")
}

// A part of a path that's in one layer, by how far it rises or falls there.
data Leg { height_km: F64, speed_km_s: WaveSpeed }

// By Snell's law, a ray has the same slowness in every layer. That's the sine of its angle from the
// vertical, divided by the speed.
fn Leg.cosine(self, slowness_s_km: F64) -> F64 {
  sine = slowness_s_km * @speed_km_s
  (1.0 - sine * sine).sqrt()
}

// How far along the ground a ray gets while it crosses these legs.
fn km_along_ground(legs: [Leg], slowness_s_km: F64) -> F64 {
  legs.sum(leg => leg.height_km * slowness_s_km * leg.speed_km_s / leg.cosine(slowness_s_km))
}

// A ray's time is its slowness for each kilometre along the ground, and a delay for its legs.
data Ray { slowness_s_km: F64, delay_s: F64 }

fn Ray.new(legs: [Leg], slowness_s_km: F64) -> Ray {
  delay_s = legs.sum(leg => leg.height_km * leg.cosine(slowness_s_km) / leg.speed_km_s)
  Ray { slowness_s_km, delay_s }
}

inline fn Ray.seconds_to(self, km: F64) -> F64 { @delay_s + @slowness_s_km * km }

data HeadWave { ray: Ray, critical_km: F64 }

fn HeadWave.new(legs: [Leg], speed_km_s: WaveSpeed) -> HeadWave {
  HeadWave {
    ray: Ray(legs, 1.0 / speed_km_s),
    critical_km: km_along_ground(legs, 1.0 / speed_km_s),
  }
}

// The ways from a source at one depth to the surface.
pub type Paths { source_speed_km_s: WaveSpeed, upward: List<Leg>, heads: List<HeadWave> }

// The layers have to be in order. A source that's exactly on a boundary is in the layer above.
pub fn Paths.new(surface_speed_km_s: WaveSpeed, layers: [Layer], depth_km: Depth) -> Paths {
  var upward = List<Leg>(), top_km = 0.0, speed_km_s = surface_speed_km_s
  for layer in layers.filter(it => it.top_km < depth_km) {
    upward.push(Leg { height_km: layer.top_km - top_km, speed_km_s })
    (top_km, speed_km_s) = (layer.top_km, layer.speed_km_s)
  }

  upward.push(Leg { height_km: depth_km - top_km, speed_km_s })
  source_speed_km_s = speed_km_s

  // A head wave also crosses what's between the source and its layer, once down and once up.
  var legs = copy upward, heads = List<HeadWave>()
  top_km = depth_km
  for layer in layers.filter(it => it.top_km >= depth_km) {
    legs.push(Leg { height_km: 2.0 * (layer.top_km - top_km), speed_km_s })
    heads.push(HeadWave(legs, layer.speed_km_s))
    (top_km, speed_km_s) = (layer.top_km, layer.speed_km_s)
  }

  Paths { source_speed_km_s, upward, heads }
}

// The direct wave has no formula, and tracing a ray for every distance would make a search too
// slow. So rays are traced only to marks, which are at (mark / 100)² km, and a distance takes its
// time from the nearest mark's. That's never late. It's early by at most 0.06 ms divided by the
// source's speed in km/s, which is 0.6 ms in the slowest rock and 0.01 ms in a real crust.
const marks_per_root_km = 100.0

inline fn mark_near(km: F64) -> Int {
  (km.sqrt() * marks_per_root_km + 0.5).to_int() else panic("a distance is finite")
}

// Bisects for the flattest ray that doesn't overshoot the mark. It never quite lies flat in the
// source's layer, so no cosine is 0, however little of that layer is above the source.
fn Paths.direct_ray(self, mark: Int) -> Ray {
  km = (F64(mark) / marks_per_root_km).powi(2)
  var slowness_s_km = 0.0, step = 1.0 / @source_speed_km_s
  for _ in 0..40 {
    step /= 2.0
    if km_along_ground(@upward, slowness_s_km + step) <= km { slowness_s_km += step }
  }

  Ray(@upward, slowness_s_km)
}

// The direct wave wins a tie.
inline fn Paths.earliest(self, direct: Ray, km: F64) -> Wave {
  // It's a wave that really gets there.
  claim match result.phase {
    :direct => identical(result.seconds, direct.seconds_to(km))
    :head => result.seconds < direct.seconds_to(km) and any head in @heads {
      km >= head.critical_km and identical(result.seconds, head.ray.seconds_to(km))
    }
  }

  // No head wave gets there sooner.
  claim every head in @heads {
    not (km >= head.critical_km and head.ray.seconds_to(km) < result.seconds)
  }

  var first = Wave { seconds: direct.seconds_to(km), phase: :direct }
  for head in @heads {
    seconds = head.ray.seconds_to(km)
    if km >= head.critical_km and seconds < first.seconds { first = Wave { seconds, phase: :head } }
  }

  first
}

pub fn Paths.first_wave(self, km: F64) -> Wave { @earliest(@direct_ray(mark_near(km)), km) }

// Paths whose direct rays have been traced ahead of time, for a search that needs many waves.
pub type Fan { pub readonly paths: Paths, rays: List<Ray> }
  claim every mark, ray in @rays { identical(ray, @paths.direct_ray(mark)) }

pub fn Fan.new(paths: Paths, out_to_km: F64) -> Fan {
  Fan { paths, rays: List.filled_by(mark_near(out_to_km) + 1, mark => paths.direct_ray(mark)) }
}

pub inline fn Fan.first_wave(self, km: F64) -> Wave {
  claim identical(result, @paths.first_wave(km))

  mark = mark_near(km)
  @paths.earliest(@rays.get(mark) else @paths.direct_ray(mark), km)
}
