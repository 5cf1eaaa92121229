// A location as clients are told it. Each revision stores one, so its fields are saved data too.
import ./coverage
import ./crust { Depth }
import ./locator { Location, Reading, Setup }
import ./settings { Seconds }

pub type Degrees = Decimal(5)  // about a metre
pub type Tenths = Decimal(1)

pub data LocationReport {
  latitude: Degrees,
  longitude: Degrees,
  depth_km: Depth,
  origin_time: Moment,
  misfit_s: Seconds,  // the mean absolute residual, which the search makes least
  rms_s: Seconds,
  station_count: Int,
  gap_deg: Tenths,
  is_on_grid_edge: Bool,
}

pub fn LocationReport.new(setup: Setup, location: Location, readings: [Reading]) -> LocationReport {
  centre = setup.epicentre(location.point)
  residuals = readings.map(reading => setup.residual_ms(location, reading))
  mean_square = residuals.sum(ms => (F64(ms) / 1000.0).powi(2)) / F64(readings.size)
  azimuths = readings.filter_map(reading => centre.azimuth_to(reading.position))
  LocationReport {
    latitude: rounded<Degrees>(centre.latitude),
    longitude: rounded<Degrees>(centre.longitude),
    depth_km: setup.depth_km,
    origin_time: location.origin_time,
    misfit_s: Seconds.units(residuals.sum(ms => ms.abs())).div(readings.size, :half_even),
    rms_s: rounded<Seconds>(mean_square.sqrt()),
    station_count: readings.size,
    gap_deg: Tenths.units(coverage.azimuthal_gap(azimuths)),
    is_on_grid_edge: setup.is_on_edge(location.point),
  }
}

fn rounded<D: Decimal>(value: F64) -> D {
  D.from_float(value, :half_even) else panic("angles and residuals fit a decimal")
}
