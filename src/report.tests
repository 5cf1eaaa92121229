import ./samples { answer, new_event, station_of }

test "an unreadable station is shown as one" {
  var event = new_event()
  answer(edit event, "NE", :unreadable)
  expect status_of(event, station_of(event, "NE"), []) == :unreadable
}
