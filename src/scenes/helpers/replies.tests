// Reads the parts of an event's report. A station is always asked for by its code.
import server/scenarios { Reply }

// In the report's order.
pub fn codes_in(report: Reply) -> List<Text> {
  List.filled_by(report.int_at("stations.size"), at => report.text_at("stations.{at}.code"))
}

// Just that station's part, as in `station_in(report, "N").json_at("residual_s")`.
pub fn station_in(report: Reply, code: Str) -> Reply {
  at = codes_in(report).find_where(it => it == code) else panic("the report has no such station")
  Reply { ..report, body: report.json_at("stations.{at}") }
}

pub fn status_in(report: Reply, code: Str) -> Text { station_in(report, code).text_at("status") }
