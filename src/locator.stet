// Finds the point on a grid that best explains a set of arrival times.
import ./earth { Position }

pub type WaveSpeed = F64 where 0.1 <= it <= 20.0  // km/s
pub type Depth = F64 where 0.0 <= it <= 800.0     // km

// What the seismologist assumes about an event.
pub data Setup { rough_position: Position, depth_km: Depth, wave_speed_km_s: WaveSpeed }
