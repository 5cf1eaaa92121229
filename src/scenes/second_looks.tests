// Second looks, at a reading that fits badly, or at an "unreadable" while its event is short.
import tasks
import server/scenarios
import ./helpers/people { hire, with_server }
import ./helpers/picks {
  claim_next, give_up_on, misread_north, pick, read_any, try_claim, work_through,
}
import ./helpers/plans { enter, the_five, the_four, the_ring }
import ./helpers/replies { place_in, station_in, status_in, the_right_place }

with scenarios

test "a second look goes to a different analyst" {
  with_server(() => {
    (ann, bo, event) = (hire("ann"), hire("bo"), enter(the_ring()))
    misread_north(ann, event)
    expect try_claim(ann, event).status() == 204

    offer = try_claim(bo, event)
    expect offer.text_at("station") == "N" and offer.json_at("is_second_look") == "true"
    expect pick(ann, event, "N").status() == 409 and pick(bo, event, "N").status() == 200
    expect try_claim(hire("cy"), event).status() == 204
  })
}

test "the tolerance that was sent decides whether a reading gets a second look" {
  with_server(() => {
    (ann, bo) = (hire("ann"), hire("bo"))
    (tolerance, is_doubted) = each(("2.997", true), ("2.998", false))
    event = enter(the_ring().setting("tolerance_s", tolerance))
    misread_north(ann, event)
    expect station_in(ann.get(event.path), "N").json_at("residual_s") == "2.998"
    expect try_claim(bo, event).status() == if is_doubted { 200 } else { 204 }
  })
}

test "of those who race for a second look, one gets it, and not its first reader" {
  with_server(() => {
    (analysts, event) = (["ann", "bo", "cy"].map(name => hire(name)), enter(the_ring()))
    misread_north(analysts[0], event)
    statuses =
      simulate(only: [], () => tasks.map_index(3, i => try_claim(analysts[i], event).status()))
    expect statuses == [204, 200, 204] or statuses == [204, 204, 200]
  })
}

test "a second look that's under way is accepted, even if the reading has come to fit" {
  with_server(() => {
    (ann, bo, event) = (hire("ann"), hire("bo"), enter(the_ring()))
    expect claim_next(ann, event) == "N" and pick(ann, event, "N", 5s).status() == 200
    read_any(ann, event, 3)

    // Her bad reading of N has got W blamed, until she reads the rest.
    expect status_in(ann.get(event.path), "W") == "needs_second_look"
    expect claim_next(bo, event) == "W"
    read_any(ann, event, 4)
    expect ann.get(event.path).int_at("looks_wanted") == 1
    expect pick(bo, event, "W").status() == 200
    expect station_in(ann.get(event.path), "W").int_at("looks.size") == 2
  })
}

test "when an unreadable leaves an event short, another analyst has the last word" {
  with_server(() => {
    (ann, bo, cy, event) = (hire("ann"), hire("bo"), hire("cy"), enter(the_four()))
    expect give_up_on(ann, event, "N").int_at("looks_wanted") == 4
    short = ann.get(event.path)
    expect status_in(short, "N") == "needs_second_look" and short.int_at("looks_wanted") == 4

    work_through(ann, event, ["W", "E", "S"])
    expect ann.get(event.path).json_at("location") == "null"
    expect try_claim(ann, event).status() == 204

    offer = try_claim(bo, event)
    expect offer.text_at("station") == "N" and offer.json_at("is_second_look") == "true"
    if each(true, false) {
      expect place_in(pick(bo, event, "N")) == the_right_place(4)
    } else {
      expect give_up_on(bo, event, "N").json_at("location") == "null"
      expect status_in(ann.get(event.path), "N") == "unreadable"
    }

    expect ann.get(event.path).int_at("looks_wanted") == 0
    expect try_claim(cy, event).status() == 204
  })
}

test "an unreadable waits only while its event is short, but a claimed second look is accepted" {
  with_server(() => {
    (ann, bo, cy, event) = (hire("ann"), hire("bo"), hire("cy"), enter(the_five()))
    expect give_up_on(ann, event, "N").int_at("looks_wanted") == 4
    expect status_in(ann.get(event.path), "N") == "unreadable"
    expect give_up_on(ann, event, "W").int_at("looks_wanted") == 5
    for code in ["N", "W"] {
      expect status_in(ann.get(event.path), code) == "needs_second_look"
    }

    work_through(ann, event, ["S", "E", "X"])
    expect claim_next(bo, event) == "W" and claim_next(cy, event) == "N"
    expect place_in(pick(bo, event, "W")) == the_right_place(4)
    if each(true, false) {
      expect pick(cy, event, "N").int_at("location.station_count") == 5
    } else {
      expect cy.delete("/claim").status() == 204
      expect status_in(ann.get(event.path), "N") == "unreadable"
    }

    expect ann.get(event.path).int_at("looks_wanted") == 0
    expect try_claim(cy, event).status() == 204
  })
}
