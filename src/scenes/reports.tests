// What an event's report says about its location and its stations.
import server/scenarios { move_clock }
import ./helpers/people { hire, with_server }
import ./helpers/picks { claim_next, give_up_on, misread_north, pick, read_any }
import ./helpers/plans { enter, the_ring }
import ./helpers/replies { codes_in, figures_in, station_in, status_in }

with scenarios

test "the location is reported from the fourth reading on" {
  with_server(() => {
    (ann, event) = (hire("ann"), enter(the_ring()))
    for count in 1..=8 {
      reply = pick(ann, event, claim_next(ann, event))
      location = reply.json_at("location")
      expect reply.int_at("looks_wanted") == 8 - count
      expect if count < 4 {
        location == "null"
      } else {
        reply.int_at("location.station_count") == count
      }

      expect ann.get(event.path).json_at("location") == location
      expect ann.get("/events").json_at("events.0.location") == location
    }
  })
}

// The places were found apart from this program. The quake is 7 km east and 4 km south.
test "the grid, the depth and the speed that were sent decide the location" {
  with_server(() => {
    (name, value, latitude, longitude) = each(
      ("grid_spacing_km", "1", "45.96399", "-74.90944"),
      ("grid_spacing_km", "5", "45.95502", "-74.93532"),  // 5 km east and 5 km south
      ("grid_steps", "3", "45.97301", "-74.96118"),       // 3 km east and 3 km south
      ("depth_km", "40", "45.95500", "-74.90945"),
      ("wave_speed_km_s", "5", "45.97298", "-74.90942"),
    )

    (ann, event) = (hire("ann"), enter(the_ring().setting(name, value)))
    read_any(ann, event, 8)
    shown = ann.get(event.path)
    expect shown.json_at("location.latitude") == latitude
    expect shown.json_at("location.longitude") == longitude
    expect shown.json_at("location.depth_km") == shown.json_at("depth_km")
  })
}

test "a report lists the stations in the order that they were entered, read or not" {
  with_server(() => {
    (ann, event) = (hire("ann"), enter(the_ring()))
    as_entered: List<Text> = ["NE", "E", "S", "N", "W", "SW", "SE", "NW"]
    expect codes_in(ann.get(event.path)) == as_entered
    misread_north(ann, event)
    expect codes_in(ann.get(event.path)) == as_entered
  })
}

// The numbers were worked out apart from this program, by spherical trigonometry.
test "a report gives each station's direction, distance and residual" {
  with_server(() => {
    (ann, bo, event) = (hire("ann"), hire("bo"), enter(the_ring()))
    unlocated = ann.get(event.path)
    expect figures_in(unlocated, "NE") == ["43.8", "77.383", "null"]
    expect figures_in(unlocated, "N") == ["0.0", "44.478", "null"]

    // The location is 7 km east and 4 km south of the rough position. A late reading is positive.
    misread_north(ann, event)
    located = ann.get(event.path)
    expect figures_in(located, "NE") == ["38.0", "75.827", "-0.005"]
    expect figures_in(located, "N") == ["351.8", "48.981", "2.998"]
    expect figures_in(located, "W") == ["273.7", "68.928", "0.004"]

    expect claim_next(bo, event) == "N" and pick(bo, event, "N", -3s).status() == 200
    expect figures_in(ann.get(event.path), "N") == ["351.8", "48.981", "-2.999"]
  })
}

test "a station at the rough position has no direction until the location moves off it" {
  with_server(() => {
    at_north = the_ring().setting("rough_latitude", "46.4").setting("grid_steps", "60")
    (ann, event) = (hire("ann"), enter(at_north))
    expect figures_in(ann.get(event.path), "N") == ["null", "0.000", "null"]

    read_any(ann, event, 8)
    expect station_in(ann.get(event.path), "N").json_at("azimuth_deg") == "351.8"
  })
}

test "an event's report follows a station through both of its looks" {
  with_server(() => {
    (ann, bo, event) = (hire("ann"), hire("bo"), enter(the_ring()))
    expect status_in(ann.get(event.path), "N") == "unread"
    misread_north(ann, event)
    expect status_in(ann.get(event.path), "N") == "needs_second_look"
    expect claim_next(bo, event) == "N" and status_in(ann.get(event.path), "N") == "claimed"

    (error, status) = each((0s, "read"), (-3s, "fits_badly"))
    expect pick(bo, event, "N", error).int_at("looks_wanted") == 0
    shown = ann.get(event.path)
    north = station_in(shown, "N")
    expect north.text_at("status") == status
    expect north.text_at("looks.0.analyst") == "ann" and north.text_at("looks.1.analyst") == "bo"
    expect north.text_at("arrival") == north.text_at("looks.1.arrival")
    expect shown.int_at("location.station_count") == 8
  })
}

test "a report gives each look as it was sent, and no residual without a reading" {
  with_server(() => {
    (ann, bo, event) = (hire("ann"), hire("bo"), enter(the_ring()))
    misread_north(ann, event)
    move_clock(1h)
    expect give_up_on(bo, event, "N").int_at("location.station_count") == 7

    north = station_in(ann.get(event.path), "N")
    fields = ["code", "latitude", "longitude", "arrival", "residual_s", "looks.1.arrival"]
    expect fields.map(name => north.json_at(name)) == [`"N"`, "46.4", "-75", "null", "null", "null"]
    expect north.text_at("looks.0.arrival") == "{event.arrivals["N"] + 3s}"
    expect north.is_time_near("looks.0.answered_at", -1h)
    expect north.is_time_near("looks.1.answered_at", 0s)
  })
}
