// Reads the parts of an event's report. A station is always asked for by its code.
import json
import server/scenarios { Reply }

// In the report's order.
pub fn codes_in(report: Reply) -> List<Text> {
  List.filled_by(report.int_at("stations.size"), at => report.text_at("stations.{at}.code"))
}

// Just that station's part, as in `station_in(report, "N").json_at("residual_s")`.
pub fn station_in(report: Reply, code: Str) -> Reply {
  at = codes_in(report).find_where(it => it == code) else panic("the report has no such station")
  Reply { ..report, body: report.json_at("stations.{at}") }
}

pub fn status_in(report: Reply, code: Str) -> Text { station_in(report, code).text_at("status") }

// Every station's status, as in "read: N S W; unread: E".
pub fn statuses_in(report: Reply) -> Text {
  groups = codes_in(report).group_by(code => status_in(report, code))
  groups.map((status, codes) => "{status}: {codes.join(" ")}").join("; ")
}

// Who has answered for a station, oldest first.
pub fn analysts_in(report: Reply, code: Str) -> List<Text> {
  station = station_in(report, code)
  List.filled_by(station.int_at("looks.size"), at => station.text_at("looks.{at}.analyst"))
}

// A station's travel time, with an h after it if that's a head wave's.
pub fn travel_in(report: Reply, code: Str) -> Text {
  station = station_in(report, code)
  phase = station.text_at("phase")
  expect phase is "direct" | "head"
  station.json_at("travel_time_s") + if phase == "head" { " h" } else { "" }
}

// A station's direction, distance and residual, as they're written.
pub fn figures_in(report: Reply, code: Str) -> List<Text> {
  station = station_in(report, code)
  ["azimuth_deg", "distance_km", "residual_s"][..].map(name => station.json_at(name))
}

// The location, and how many stations it rests on. An answer's reply has these too.
pub fn place_in(reply: Reply) -> List<Text> {
  ["latitude", "longitude", "station_count"][..].map(name => reply.json_at("location.{name}"))
}

// What `place_in` gives when the four or the five have been read rightly.
pub fn the_right_place(station_count: Int) -> List<Text> {
  ["45.96399", "-74.90944", "{station_count}"]
}

// The location, and its misfit.
pub fn fit_in(report: Reply) -> List<Text> {
  ["latitude", "longitude", "misfit_s"][..].map(name => report.json_at("location.{name}"))
}

// A report without what depends on when the event was entered, picked and revised.
pub fn outcome_in(report: Reply) -> json.Tree {
  var shown = json.decode<json.Tree>(report.body)
  for name in ["id", "revisions"] { _ = shown.remove(name) }
  for at in 0..report.int_at("stations.size") { _ = shown.remove_at(["stations", "{at}", "looks"]) }
  shown
}
