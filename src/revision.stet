// Changes to an event's settings, and the record that's kept of each.
import json { Json }
import ./crust { Depth, Layers, WaveSpeed }
import ./earth { Latitude, Longitude, Position }
import ./location_report { LocationReport }
import ./locator { GridSpacing, GridSteps, Setup }
import ./settings { Name, Settings, Tolerance }

// Values for some of an event's settings: those that a revision asks for, or those that it
// replaced.
pub data Changes {
  name: Name? = none,
  rough_latitude: Latitude? = none,
  rough_longitude: Longitude? = none,
  depth_km: Depth? = none,
  wave_speed_km_s: WaveSpeed? = none,
  layers: Layers? = none,
  grid_spacing_km: GridSpacing? = none,
  grid_steps: GridSteps? = none,
  tolerance_s: Tolerance? = none,
}

pub Changes is Json { null_is_none = false }

// `by` is a member's id. The location is kept as it was reported, since later answers change the
// readings that it was worked out from.
pub data Revision { by: Text, at: Moment, was: Changes, location: LocationReport? }

// Returns none if the layers would be out of order.
pub fn Changes.applied_to(self, current: Settings) -> Settings? {
  claim if result is some(revised) {
    revised.name == (@name else current.name)
      and revised.tolerance == (@tolerance_s else current.tolerance)
  }

  was = current.setup
  setup = try Setup.checked(
    Position {
      latitude: @rough_latitude else was.rough_position.latitude,
      longitude: @rough_longitude else was.rough_position.longitude,
    },
    @depth_km else was.depth_km,
    @wave_speed_km_s else was.wave_speed_km_s,
    @grid_spacing_km else was.grid_spacing_km,
    @grid_steps else was.grid_steps,
    @layers else was.layers,
  )

  Settings { name: @name else current.name, setup, tolerance: @tolerance_s else current.tolerance }
}

// The earlier values of just the settings that differ.
pub fn replaced(earlier: Settings, later: Settings) -> Changes {
  claim (result == Changes {}) == (earlier == later)

  // Nothing is lost, since sending them back would restore the earlier settings.
  claim result.applied_to(later) == some(earlier)

  (was, now) = (earlier.setup, later.setup)
  Changes {
    name: if_replaced(earlier.name, later.name),
    rough_latitude: if_replaced(was.rough_position.latitude, now.rough_position.latitude),
    rough_longitude: if_replaced(was.rough_position.longitude, now.rough_position.longitude),
    depth_km: if_replaced(was.depth_km, now.depth_km),
    wave_speed_km_s: if_replaced(was.wave_speed_km_s, now.wave_speed_km_s),
    layers: if_replaced(was.layers, now.layers),
    grid_spacing_km: if_replaced(was.grid_spacing_km, now.grid_spacing_km),
    grid_steps: if_replaced(was.grid_steps, now.grid_steps),
    tolerance_s: if_replaced(earlier.tolerance, later.tolerance),
  }
}

fn if_replaced<T: Equal + Copy>(was: T, now: T) -> T? {
  if was == now { none } else { was }
}
