// The 10-metre rule. Stations that are nearer than that on the ground are at one site, as a
// seismometer's channels are, and mustn't count twice toward a location.
import ./earth { Position }
import ./station { Code, Station }

pub const site_metres = 10

pub fn share_site(a: Position, b: Position) -> Bool { a.km_to(b) * 1000.0 < F64(site_metres) }

// No station from position `first` on is at the site of an earlier one.
pub spec fn are_separate(stations: [Station], first: Size) -> Bool {
  every i in first..stations.size {
    every j in 0..i { not share_site(stations[j].position, stations[i].position) }
  }
}

// The code of the first station that's at this site.
pub fn find_at(stations: [Station], position: Position) -> Code? {
  stations.first_where(it => share_site(it.position, position))?.code
}

// The codes of the first two stations that are at one site, leaving out any pair that's wholly
// before position `first`.
pub fn find_shared(stations: [Station], first: Size) -> (Code, Code)? {
  claim (result is none) == are_separate(stations, first)

  for at in first..stations.size {
    later = stations[at]
    if find_at(stations[..at], later.position) is some(earlier) { return (earlier, later.code) }
  }

  none
}
