// Which of an event's stations are waiting for a look.
import ./event { Event }
import ./locator { Reading, min_stations }
import ./station { Look, Station }

pub fn fits_badly(event: Event, station: Station) -> Bool {
  event.residual_ms(station) is some(ms) and ms.abs() > event.tolerance.units
}

// There would be no location even if every station that has no look yet gave a reading.
fn is_short(event: Event) -> Bool {
  event.stations.count(station => station.looks.is_empty() or station.reading() is not none)
    < min_stations
}

// A station that has been answered for is waiting for one more look. That's its second if the first
// is in doubt, but a seismologist can reopen it for a third or more. A report calls any of these
// `needs_second_look`.
//
// Doubt isn't stored, but is worked out afresh from the event as it stands. So a reading that was
// blamed wrongly is cleared once later ones vindicate it, and an "unreadable" stops waiting once
// the event can do without it.
pub fn needs_another_look(event: Event, station: Station) -> Bool {
  claim result
    == (station.is_reopened or (station.looks is [only] and doubts(event, station, only)))

  if station.is_reopened { return true }
  station.looks.size == 1
    and if station.reading() is none { is_short(event) } else { fits_badly(event, station) }
}

// The look fits badly, or says "unreadable" while fewer than four stations are left that haven't
// been given up on.
pub spec fn doubts(event: Event, station: Station, look: Look) -> Bool {
  match look.answer {
    :arrival(_) => misses(event, station, look)
    :unreadable => event.stations.count(it => it.looks.last()?.answer != some(:unreadable)) < 4
  }
}

// The look gives an arrival that's further than the tolerance from what the location predicts.
pub spec fn misses(event: Event, station: Station, look: Look) -> Bool {
  location = event.location else return false
  :arrival(arrival) = look.answer else return false
  residual_ms = event.setup.residual_ms(location, Reading { position: station.position, arrival })
  not (-event.tolerance.units <= residual_ms <= event.tolerance.units)
}

pub fn wants_look(event: Event, station: Station) -> Bool {
  station.looks.is_empty() or needs_another_look(event, station)
}

pub fn count_wanted(event: Event) -> Int { event.stations.count(it => wants_look(event, it)) }
