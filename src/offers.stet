// Which station an analyst is offered next: of those available to them, one in the widest uncovered
// direction. `claimed` always has the codes of the stations that analysts are working on.
import ./coverage
import ./directions { bearing }
import ./earth { Azimuth }
import ./event { Event }
import ./looks { doubts, misses, needs_another_look, wants_look }
import ./station { Code, Station }

// A claimed station covers its direction already, or analysts who claim together would all be sent
// the same way. A reading that's in doubt doesn't, so its second look competes on equal terms.
fn covers(event: Event, station: Station, claimed: [Code]) -> Bool {
  claim if claimed.has(station.code) {
    result
  } else if station.is_reopened {
    not result
  } else {
    result == match station.looks {
      [] => false
      [only] => only.answer is :arrival(_) and not misses(event, station, only)
      else => station.looks.last()?.answer is some(:arrival(_))
    }
  }

  claimed.has(station.code)
    or (station.reading() is not none and not needs_another_look(event, station))
}

fn covered(event: Event, claimed: [Code]) -> List<Azimuth> {
  claim every azimuth: Azimuth {
    result.has(azimuth) == event.stations.any(
      station => covers(event, station, claimed)
        and bearing(event, station).azimuth == some(azimuth)
    )
  }

  event.stations
    .filter(station => covers(event, station, claimed))
    .filter_map(station => bearing(event, station).azimuth)
}

fn is_available(event: Event, station: Station, analyst: Str, claimed: [Code]) -> Bool {
  claim if claimed.has(station.code) {
    not result
  } else if station.is_reopened {
    result == every look in station.looks { look.analyst != analyst }
  } else {
    result == match station.looks {
      [] => true
      [only] => doubts(event, station, only) and only.analyst != analyst
      else => false
    }
  }

  wants_look(event, station) and station.accepts_look(analyst) and not claimed.has(station.code)
}

pub fn next_station(event: Event, analyst: Str, claimed: [Code]) -> Station? {
  claim (result is not none)
    == event.stations.any(station => is_available(event, station, analyst, claimed))
  claim if result is some(chosen) {
    event.stations.has(chosen) and is_available(event, chosen, analyst, claimed)
  }

  claim if result is some(chosen) {
    every other in event.stations {
      if is_available(event, other, analyst, claimed) {
        gap_at(event, other, claimed) <= gap_at(event, chosen, claimed)
      }
    }
  }

  // Nobody is sent to check their own work, or to repeat what a colleague is doing.
  claim if result is some(chosen) {
    not claimed.has(chosen.code) and every look in chosen.looks { look.analyst != analyst }
  }

  // While a station is unread and free, nobody is told that there's nothing to do.
  claim if result is none {
    every station in event.stations { station.looks.size > 0 or claimed.has(station.code) }
  }

  // Nor is a reopened station kept from someone who could put it right.
  claim if result is none {
    every station in event.stations {
      if station.is_reopened and not claimed.has(station.code) {
        station.looks.any(look => look.analyst == analyst)
      }
    }
  }

  // Nor is an event left without a location on one other analyst's word.
  claim if result is none and event.location is none and claimed.is_empty() {
    every station in event.stations {
      if station.looks is [only] and only.answer is :unreadable { only.analyst == analyst }
    }
  }

  available = event.stations.filter(station => is_available(event, station, analyst, claimed))
  chosen =
    try coverage.choose(covered(event, claimed), available.map(station => bearing(event, station)))
  available[chosen]
}

// The width of the uncovered arc that a station is in. One that has no direction is in none.
spec fn gap_at(event: Event, station: Station, claimed: [Code]) -> Int {
  direction = bearing(event, station).azimuth else return 0
  coverage.gap_around(covered(event, claimed), direction).width()
}
