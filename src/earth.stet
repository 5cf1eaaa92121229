// Places on the Earth, which is taken to be a sphere.

pub type Latitude = F64 where -90.0 <= it <= 90.0
pub type Longitude = F64 where -180.0 <= it <= 180.0

// In degrees north and east.
pub data Position { latitude: Latitude, longitude: Longitude }
