// An earthquake, and the stations that may have recorded it.
import server/store
import ./locator { Setup, min_stations }
import ./station { Station }

pub const max_stations = 200

pub type Name = Text where it.size <= 200

pub type Event {
  pub readonly name: Name,
  pub readonly setup: Setup,
  pub readonly stations: List<Station>,
}
  claim @stations.size <= max_stations
  // No station is listed twice.
  claim has_distinct_codes(@stations)

pub Event is store.Row

fn has_distinct_codes(stations: [Station]) -> Bool {
  every i in 0..stations.size {
    every j in 0..i { stations[i].code != stations[j].code }
  }
}

pub type BadStations = too_few | too_many | listed_twice

pub fn Event.new(name: Name, setup: Setup, stations: [Station]) -> Event {
  if stations.size < min_stations { fail BadStations.too_few }
  if stations.size > max_stations { fail BadStations.too_many }
  if not has_distinct_codes(stations) { fail BadStations.listed_twice }
  Event { name, setup, stations }
}
