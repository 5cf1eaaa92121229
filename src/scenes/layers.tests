// Events whose crust has layers.
import server/scenarios
import ./helpers/layer_json { bad_layers, good_layers, layers_json, mantle }
import ./helpers/people { hire, log_in, with_server }
import ./helpers/picks { read_any }
import ./helpers/plans { enter, post_event, the_seven }
import ./helpers/replies { fit_in, statuses_in, travel_in }

with scenarios

test "an event has up to eight layers, each deeper and faster than the one overhead" {
  with_server(() => {
    chief = log_in("chief")
    for layers in bad_layers() {
      reply = post_event(chief, the_seven().setting("layers", layers))
      expect reply.status() == 400 and reply.text_at("field").starts_with("layers")
    }

    for layers in [layers_json([(800.0, 20.0)]), good_layers(8)] {
      expect post_event(chief, the_seven().setting("layers", layers)).status() == 201
    }
  })
}

// Two of these are close to rounding up. Worked out apart from this program, they're 40.508458 and
// 10.545499.
test "before any answer, travel times and phases are from the rough position" {
  with_server(() => {
    chief = log_in("chief")
    four = layers_json([(1.0, 6.0), (6.0, 6.7), (30.0, 7.1), (45.0, 7.75)])
    for (speed, layers, depth, expected) in [
      ("6.2", "[]", "10", ["1.613", "8.236", "12.553", "48.395"]),
      ("6.2", mantle, "10", ["1.613", "8.242", "12.562", "43.147 h"]),
      ("6.2", mantle, "0", ["0.000", "8.083", "12.458", "44.203 h"]),
      ("6.2", mantle, "35", ["5.645", "9.859", "13.325 h", "40.508 h"]),
      ("6.2", mantle, "36", ["5.806", "9.912 h", "13.220 h", "40.403 h"]),
      ("6.2", mantle, "50", ["7.514", "10.545", "13.522", "40.449"]),
      ("5", four, "3", ["0.533", "8.206 h", "12.255 h", "45.020 h"]),
      ("5", four, "35", ["5.320", "9.256", "12.793", "42.620 h"]),
    ] {
      crust = the_seven().setting("wave_speed_km_s", speed).setting("layers", layers)
      shown = post_event(chief, crust.setting("depth_km", depth))
      for i, code in ["O", "A", "B", "D"] { expect travel_in(shown, code) == expected[i] }
    }
  })
}

test "with the mantle, near and distant stations all fit" {
  with_server(() => {
    (ann, event) = (hire("ann"), enter(the_seven().setting("layers", mantle)))
    read_any(ann, event, 7)
    shown = ann.get(event.path)
    expect fit_in(shown) == ["45.96399", "-74.90944", "0.002"]
    expect shown.int_at("location.station_count") == 7 and shown.int_at("looks_wanted") == 0
    expect statuses_in(shown) == "read: O A B C D E F"
    expect travel_in(shown, "O") == "2.072" and travel_in(shown, "D") == "43.299 h"
    expect shown.json_at("revisions") == "[]"
  })
}
