// Places on the Earth, which is taken to be a sphere. The work is done with vectors from its
// centre, so the poles and the date line need no special cases.

const radius_km = 6371.0

pub type Latitude = F64 where -90.0 <= it <= 90.0
pub type Longitude = F64 where -180.0 <= it <= 180.0

// In degrees north and east.
pub data Position { latitude: Latitude, longitude: Longitude }

// Directions are whole tenths of a degree clockwise from north, so that they compare exactly.
pub const full_turn = 3600
pub type Azimuth = Int where 0 <= it < full_turn

// In kilometres. z points to the North Pole, and x to where Greenwich's meridian meets the equator.
pub type Vector { x: F64, y: F64, z: F64 }

fn Vector.plus(self, other: Vector) -> Vector {
  Vector { x: @x + other.x, y: @y + other.y, z: @z + other.z }
}

fn Vector.times(self, factor: F64) -> Vector {
  Vector { x: @x * factor, y: @y * factor, z: @z * factor }
}

inline fn Vector.dot(self, other: Vector) -> F64 { @x * other.x + @y * other.y + @z * other.z }

inline fn Vector.cross(self, other: Vector) -> Vector {
  Vector {
    x: @y * other.z - @z * other.y,
    y: @z * other.x - @x * other.z,
    z: @x * other.y - @y * other.x,
  }
}

inline fn Vector.length(self) -> F64 { @dot(self).sqrt() }

// The length of the straight line between two points, which goes through the rock.
pub fn Vector.km_to(self, other: Vector) -> F64 { @plus(other.times(-1.0)).length() }

// The distance along the surface, between the places above two points.
pub inline fn Vector.ground_km_to(self, other: Vector) -> F64 {
  radius_km * @cross(other).length().atan2(@dot(other))
}

// The place on the surface above this point.
pub fn Vector.position(self) -> Position {
  Position { latitude: @z.atan2(@x.hypot(@y)).to_degrees(), longitude: @y.atan2(@x).to_degrees() }
}

// The three directions at one place, as vectors of length 1.
pub type Compass { east: Vector, north: Vector, up: Vector }

pub fn Position.compass(self) -> Compass {
  (lat, lon) = (@latitude.to_radians(), @longitude.to_radians())
  Compass {
    east: Vector { x: -lon.sin(), y: lon.cos(), z: 0.0 },
    north: Vector { x: -lat.sin() * lon.cos(), y: -lat.sin() * lon.sin(), z: lat.cos() },
    up: Vector { x: lat.cos() * lon.cos(), y: lat.cos() * lon.sin(), z: lat.sin() },
  }
}

// Goes this far along a flat map that touches the Earth at the compass's place, and then toward the
// Earth's centre until it's at this depth.
pub fn Compass.point(self, east_km: F64, north_km: F64, depth_km: F64) -> Vector {
  on_map = @up.times(radius_km).plus(@east.times(east_km)).plus(@north.times(north_km))
  on_map.times((radius_km - depth_km) / on_map.length())
}

pub fn Position.vector(self) -> Vector { @compass().up.times(radius_km) }

// The distance along the surface.
pub fn Position.km_to(self, other: Position) -> F64 {
  (here, there) = (@compass(), other.vector())
  sideways = there.dot(here.east).hypot(there.dot(here.north))
  radius_km * sideways.atan2(there.dot(here.up))
}

// Places that are nearer than this are the same place. A location is reported to about a metre.
const same_place_km = 0.001

// The direction in which the shortest way to `other` sets out. There's none from a place to itself
// or to its antipode, where the angle would be made of rounding errors.
pub fn Position.azimuth_to(self, other: Position) -> Azimuth? {
  (here, there) = (@compass(), other.vector())
  (east_km, north_km) = (there.dot(here.east), there.dot(here.north))
  if east_km.hypot(north_km) < same_place_km { return none }
  degrees = east_km.atan2(north_km).to_degrees()
  tenths = (degrees * 10.0).round().to_int() else panic("an angle is finite")
  tenths.floor_mod(full_turn)
}
