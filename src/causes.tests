const strip = Charge { place: Place { piece: 1, side: :left }, cause: :dead_strip }
const dust = Charge { place: Place { piece: 2, side: :left }, cause: :noise }
const first_switch = Place { piece: 3, side: :left }
const second_switch = Place { piece: 4, side: :right }
const curve = Place { piece: 5, side: :left }

const released = Command {}
const pressed = Command { is_changing_lane: true }

test "a slide is charged to the earliest lost packet that braked, even after a lane change" {
  var trail = Trail()
  trail.lose_packet(dust, released, does_brake: false)
  trail.lose_packet(strip, released, does_brake: true)
  trail.obey_packet(does_brake: true)
  trail.lose_packet(dust, released, does_brake: true)
  trail.lose_packet(dust, released, does_brake: false)
  trail.change_lanes(first_switch)
  expect trail.charge_for_slide(curve, is_inner_lane: each(false, true)) == strip
}

test "a slide is charged to the last lane change, but only in the inner lane" {
  var trail = Trail()
  trail.change_lanes(first_switch)
  trail.change_lanes(second_switch)
  trail.obey_packet(does_brake: true)
  expect trail.charge_for_slide(curve, is_inner_lane: true)
    == Charge { place: second_switch, cause: :lane_change }
  expect trail.charge_for_slide(curve, is_inner_lane: false)
    == Charge { place: curve, cause: :cornering }
}

test "a slide isn't charged to what came before an obeyed packet that didn't brake" {
  var trail = Trail()
  trail.lose_packet(strip, released, does_brake: true)
  trail.change_lanes(second_switch)
  trail.obey_packet(does_brake: false)
  expect trail.charge_for_slide(curve, is_inner_lane: true)
    == Charge { place: curve, cause: :cornering }
}

test "a swipe is charged to a lost release just before the sensor, unless the car didn't ask" {
  var trail = Trail()
  trail.lose_packet(dust, released, does_brake: false)
  trail.lose_packet(strip, released, does_brake: false)
  trail.cross_sensor()
  trail.obey_packet(does_brake: false)
  expect trail.charge_for_swipe(first_switch, has_asked: true) == strip
  expect trail.charge_for_swipe(first_switch, has_asked: false)
    == Charge { place: first_switch, cause: :flap }
}

test "a swipe isn't charged to an earlier packet, nor to one after the sensor" {
  var trail = Trail()
  trail.lose_packet(strip, released, does_brake: false)
  if each(false, true) {
    trail.obey_packet(does_brake: true)
  } else {
    trail.lose_packet(strip, pressed, does_brake: false)
  }

  trail.cross_sensor()
  trail.lose_packet(dust, released, does_brake: false)
  expect trail.charge_for_swipe(first_switch, has_asked: true)
    == Charge { place: first_switch, cause: :lane_change }
}
