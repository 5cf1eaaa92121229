// Entering an event, with its stations and settings, and listing events.
import json
import server/scenarios { anonymous }
import ./helpers/people { hire, log_in, with_server }
import ./helpers/plans {
  enter, in_a_line, post_event, station_at, the_four, the_ring, unknown_event,
}

with scenarios

test "an event that makes no sense is refused, and the reply names the field" {
  with_server(() => {
    (chief, good) = (log_in("chief"), the_ring().json())
    for (field, body) in [
      ("stations", the_ring(3).json()),
      ("stations", good.replace(`"NE"`, `"SW"`)),
      ("stations[0].code", good.replace(`"NE"`, `"sw"`)),
      ("stations[0].code", good.replace(`"NE"`, `".."`)),
      ("stations[0].latitude", good.replace("46.5", "96.5")),
      ("wave_speed_km_s", the_ring().setting("wave_speed_km_s", "0").json()),
      ("wave_speed_km_s", the_ring().setting("wave_speed_km_s", "6000").json()),
    ] {
      reply = chief.post("/events", body)
      expect reply.status() == 400 and reply.text_at("field") == field
    }

    expect post_event(anonymous(), the_ring()).status() == 401
    expect post_event(chief, the_ring(4)).status() == 201
  })
}

test "a setting that's missing, null or unknown is refused, and no event is saved" {
  with_server(() => {
    sam = hire("sam", :seismologist)
    for (body, message) in [
      (the_four().json().replace(`"wave_speed_km_s":6,`, ""), "wave_speed_km_s: is needed"),
      (the_four().setting("depth_km", "null").json(), "depth_km: is null"),
      (the_four().setting("depth", "10").json(), "depth: isn't a known field"),
    ] {
      refusal = sam.post("/events", body)
      expect refusal.status() == 400 and refusal.text_at("message") == message
    }

    expect sam.get("/events").json_at("events") == "[]"
  })
}

test "an event's layers are checked first, then its stations' number, their codes and their sites" {
  with_server(() => {
    (sam, four) = (hire("sam", :seismologist), the_four().stations)
    [north, east, ..] = four else panic("there are four")
    too_few = the_four().with_stations([north, east, north])
    for (plan, message) in [
      (
        too_few.setting("layers", `[{"top_km":36,"speed_km_s":5}]`),
        "layers: each layer must be deeper and faster than what's overhead",
      ),
      (too_few, "stations: an event needs at least 4 stations"),
      (the_four().with_stations(four + [north]), "stations: two stations have the same code"),
    ] {
      refusal = post_event(sam, plan)
      expect refusal.status() == 400 and refusal.text_at("message") == message
    }
  })
}

test "an event may have 200 stations, and no more" {
  with_server(() => {
    (count, status) = each((200, 201), (201, 400))
    expect post_event(log_in("chief"), in_a_line(count)).status() == status
  })
}

test "an event with two stations at one site is refused, and the reply names both" {
  with_server(() => {
    (chief, four) = (log_in("chief"), the_four().stations)
    channels =
      ["HHZ", "HHN", "HHE", "HH1"][..].map(it => station_at("CN.OTT..{it}", 45.3942, -75.7167))
    for (stations, named) in [
      (channels, "CN.OTT..HHZ and CN.OTT..HHN"),
      (four + [station_at("N2", 46.40008, -75.0)], "N and N2"),  // 8.9 m apart
      (four + [station_at("A", 52.0, 180.0), station_at("B", 52.0, -180.0)], "A and B"),
      ([station_at("A", 90.0, 10.0)] + four + [station_at("B", 90.0, -62.0)], "A and B"),
    ] {
      reply = post_event(chief, the_four().with_stations(stations))
      expect reply.status() == 400 and reply.text_at("field") == "stations"
      expect reply.text_at("message")
        == "stations: the stations {named} are less than 10 metres apart"
    }

    expect chief.get("/events").int_at("events.size") == 0
    just_apart = four + [station_at("N2", 46.4001, -75.0)]  // 11.1 m
    expect post_event(chief, the_four().with_stations(just_apart)).status() == 201
  })
}

test "an event gets the settings that were sent, or else the defaults in README.md" {
  with_server(() => {
    chief = log_in("chief")
    defaults = [
      ("name", `""`),
      ("depth_km", "10"),
      ("layers", "[]"),
      ("grid_spacing_km", "1"),
      ("grid_steps", "100"),
      ("tolerance_s", "1.000"),
    ]

    plain = post_event(chief, the_four())
    for (name, value) in defaults { expect plain.json_at(name) == value }

    sent = [
      ("name", `"Ottawa"`),
      ("rough_latitude", "45.5"),
      ("rough_longitude", "-74.5"),
      ("wave_speed_km_s", "3.5"),
      ("depth_km", "18"),
      ("layers", `[{"top_km":0.5,"speed_km_s":6},{"top_km":36,"speed_km_s":8.2}]`),
      ("grid_spacing_km", "0.25"),
      ("grid_steps", "7"),
      ("tolerance_s", "0.125"),
    ]

    var plan = the_four()
    for (name, value) in sent { plan = plan.setting(name, value) }
    created = post_event(chief, plan)
    for (name, value) in sent { expect created.json_at(name) == value }
    expect chief.get("/events/" + created.text_at("id")).body == created.body
  })
}

test "each setting is accepted up to the limits in README.md, and no further" {
  with_server(() => {
    chief = log_in("chief")
    for (name, allowed, refused) in [
      ("rough_latitude", ["-90", "90"], ["-90.01", "90.01"]),
      ("rough_longitude", ["-180", "180"], ["-180.01", "180.01"]),
      ("wave_speed_km_s", ["0.1", "20"], ["0.099", "20.01"]),
      ("depth_km", ["0", "800"], ["-0.01", "800.01"]),
      ("grid_spacing_km", ["0.01", "10"], ["0.009", "10.01"]),
      ("grid_steps", ["1", "100"], ["0", "101"]),
      ("tolerance_s", ["0.001", "3600"], ["0", "3600.001"]),
    ] {
      for value in allowed {
        expect post_event(chief, the_ring().setting(name, value)).status() == 201
      }

      for value in refused {
        reply = post_event(chief, the_ring().setting(name, value))
        expect reply.status() == 400 and reply.text_at("field") == name
      }
    }

    for (size, status) in [(200, 201), (201, 400)] {
      named = the_ring().setting("name", json.quote("n".repeat(size)))
      expect post_event(chief, named).status() == status
    }
  })
}

test "events are listed newest first, a page at a time" {
  with_server(() => {
    (chief, older, newer) = (log_in("chief"), enter(the_ring()), enter(the_ring()))
    first = chief.get("/events?limit=1")
    second = chief.get("/events?limit=1&from=" + first.text_at("next"))
    expect [first, second].map(page => "/events/" + page.text_at("events.0.id"))
      == [newer.path, older.path]
    expect second.json_at("next") == "null"
    expect chief.get(unknown_event.path).status() == 404
  })
}

test "a page has 50 events, unless 1 to 200 are asked for" {
  with_server(() => {
    sam = hire("sam", :seismologist)
    for number in 0..=50 {
      _ = enter(the_four().setting("name", json.quote("{number}")), by: sam)
    }

    first = sam.get("/events")
    expect first.int_at("events.size") == 50 and first.text_at("events.0.name") == "50"
    last = sam.get("/events?from=" + first.text_at("next"))
    expect last.int_at("events.size") == 1 and last.text_at("events.0.name") == "0"
    expect last.json_at("next") == "null"

    expect sam.get("/events?limit=200").int_at("events.size") == 51
    for limit in [0, 201] { expect sam.get("/events?limit={limit}").status() == 400 }
  })
}
