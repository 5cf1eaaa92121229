// What clients are told about an event.
import json { Json }
import server/members { Members }
import ./crust { Layer, Phase }
import ./directions
import ./event { Event }
import ./location_report { LocationReport, Tenths }
import ./looks
import ./revision { Changes, Revision }
import ./settings { Seconds }
import ./station { Code, Look, Station }

pub type Kilometres = Decimal(3)

pub type StationStatus = unread | claimed | read | needs_second_look | fits_badly | unreadable

fn status_of(event: Event, station: Station, claimed: [Code]) -> StationStatus {
  if claimed.has(station.code) { return :claimed }
  if station.looks.is_empty() { return :unread }
  if looks.needs_another_look(event, station) { return :needs_second_look }
  if station.reading() is none { return :unreadable }
  if looks.fits_badly(event, station) { :fits_badly } else { :read }
}

pub data LookReport { analyst: Text, arrival: Moment?, answered_at: Moment }

fn name_of(member_id: Str, people: Members) -> Text {
  people.get(member_id)?.name else panic("accounts are never removed")
}

fn report_look(look: Look, people: Members) -> LookReport {
  LookReport {
    analyst: name_of(look.analyst, people),
    arrival: if look.answer is :arrival(arrival) { arrival } else { none },
    answered_at: look.answered_at,
  }
}

pub data StationReport {
  code: Text,
  latitude: F64,
  longitude: F64,
  azimuth_deg: Tenths?,
  distance_km: Kilometres,
  travel_time_s: Seconds,
  phase: Phase,
  status: StationStatus,
  arrival: Moment?,
  residual_s: Seconds?,
  looks: List<LookReport>,
}

fn report_station(
  event: Event,
  station: Station,
  claimed: [Code],
  people: Members,
) -> StationReport {
  (bearing, wave) = (directions.bearing(event, station), directions.wave_to(event, station))
  StationReport {
    code: station.code,
    latitude: station.position.latitude,
    longitude: station.position.longitude,
    azimuth_deg: bearing.azimuth.map(tenths => Tenths.units(tenths)),
    distance_km: Kilometres.units(bearing.distance_m),
    travel_time_s: Seconds.units(wave.ms()),
    phase: wave.phase,
    status: status_of(event, station, claimed),
    arrival: station.reading()?.arrival,
    residual_s: event.residual_ms(station).map(ms => Seconds.units(ms)),
    looks: station.looks.map(look => report_look(look, people)),
  }
}

pub data RevisionReport { by: Text, at: Moment, was: Changes, location: LocationReport? }

fn report_revision(made: Revision, people: Members) -> RevisionReport {
  RevisionReport {
    by: name_of(made.by, people),
    at: made.at,
    was: made.was,
    location: made.location,
  }
}

// The event's present settings, with their defaults filled in, and where the work on it stands.
pub data EventReport {
  id: Text,
  name: Text,
  rough_latitude: F64,
  rough_longitude: F64,
  depth_km: F64,
  wave_speed_km_s: F64,
  layers: List<Layer>,
  grid_spacing_km: F64,
  grid_steps: Int,
  tolerance_s: Seconds,
  looks_wanted: Int,
  location: LocationReport?,
  stations: List<StationReport>,
  revisions: List<RevisionReport>,
}

pub fn report_event(id: Str, event: Event, claimed: [Code], people: Members) -> EventReport {
  claim (result.location is not none) == (event.stations.count(it => it.reading() is not none) >= 4)

  EventReport {
    id,
    name: event.name,
    rough_latitude: event.setup.rough_position.latitude,
    rough_longitude: event.setup.rough_position.longitude,
    depth_km: event.setup.depth_km,
    wave_speed_km_s: event.setup.wave_speed_km_s,
    layers: event.setup.layers,
    grid_spacing_km: event.setup.grid_spacing_km,
    grid_steps: event.setup.grid_steps,
    tolerance_s: event.tolerance,
    looks_wanted: looks.count_wanted(event),
    location: event.reported_location(),
    stations: event.stations.map(station => report_station(event, station, claimed, people)),
    revisions: event.revisions.map(it => report_revision(it, people)),
  }
}

pub data EventSummary { id: Text, name: Text, looks_wanted: Int, location: LocationReport? }

pub fn summarize(id: Str, event: Event) -> EventSummary {
  claim (result.location is not none) == (event.stations.count(it => it.reading() is not none) >= 4)

  EventSummary {
    id,
    name: event.name,
    looks_wanted: looks.count_wanted(event),
    location: event.reported_location(),
  }
}

pub LookReport is Json { writes_null = true }
pub StationReport is Json { writes_null = true }
pub RevisionReport is Json { writes_null = true }
pub EventReport is Json { writes_null = true }
pub EventSummary is Json { writes_null = true }
