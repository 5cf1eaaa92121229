// Values to send as an event's `layers`.
import json

pub const mantle = `[{"top_km":36,"speed_km_s":8.2}]`

// Takes each layer's top and speed.
pub fn layers_json(layers: [(F64, F64)]) -> Text {
  objects =
    layers.map(((top, speed)) => json.object().put("top_km", top).put("speed_km_s", speed).finish())
  "[" + objects.join(",") + "]"
}

pub fn good_layers(count: Size) -> Text {
  layers_json(List.filled_by(count, at => (F64(10 + at), F64(7 + at))))
}

// These are refused under a surface speed of 6.2, which is the seven's.
pub fn bad_layers() -> List<Text> {
  [
    layers_json([(0.0, 8.2)]),
    layers_json([(801.0, 8.2)]),
    layers_json([(36.0, 6.2)]),
    layers_json([(36.0, 20.1)]),
    layers_json([(36.0, 7.0), (36.0, 8.2)]),
    layers_json([(36.0, 7.0), (20.0, 8.2)]),
    layers_json([(20.0, 8.2), (36.0, 7.0)]),
    layers_json([(20.0, 7.0), (30.0, 8.2), (36.0, 8.2)]),
    good_layers(9),
    `[{"top_km":36}]`,
    `[{"top_km":36,"speed_km_s":8.2,"density":3}]`,
    `{"top_km":36,"speed_km_s":8.2}`,
    "[null]",
    "null",
  ]
}
