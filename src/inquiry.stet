// Follows what happens to each car, to say why the marshals were called. It only watches: the race
// takes the same steps whether or not there's an inquiry.
part of race

type Inquiry { trails: List<Trail>, log: CallLog }

fn Inquiry.new(car_count: Size) -> Inquiry {
  Inquiry { trails: List.filled(car_count, Trail()), log: CallLog(car_count) }
}

fn Race.place_of(self, address: Address) -> Place {
  Place { piece: @stretch_of(address).piece, side: @cars[address].side }
}

// Notes what became of this tick's packet. One that was skipped would have repeated the car's
// command, so it counts as obeyed.
fn Race.note_packet(edit self, address: Address, before: Tick) {
  claim @has_only_watched(old self)

  if @cars[address].status is :off_track(_) { return }
  motion = @glides[address].at(before)
  loss = @packet_loss(address)
  command = if loss is none {
    @cars[address].decoder.command
  } else {
    @meant_command(address, before, motion)
  }

  does_brake = @cars[address].speed_for(command.throttle) < motion.speed
  edit inquiry = @inquiry else return
  edit trail = inquiry.trails[address]
  if loss is some(charge) {
    trail.lose_packet(charge, command, does_brake)
  } else {
    trail.obey_packet(does_brake)
  }
}

// Why and where this tick's packet was lost, if it was.
fn Race.packet_loss(self, address: Address) -> Charge? {
  car = @cars[address]
  if not car.ground.is_dead and car.garbled_at != @now { return none }
  Charge { place: @place_of(address), cause: if car.ground.is_dead { :dead_strip } else { :noise } }
}

fn Race.meant_command(edit self, address: Address, before: Tick, motion: Motion) -> Command {
  claim @has_only_looked(old self)

  wish = @ask_driver(address, before, motion)
  throttle = @cars[address].driver.throttle_for(wish.square)
  Command { throttle, is_changing_lane: @presses_button(address, before, wish, throttle, motion) }
}

fn Race.note_sensor(edit self, address: Address) {
  claim @has_only_noted(old self)

  edit inquiry = @inquiry else return
  inquiry.trails[address].cross_sensor()
}

// The car's side is still the one that it's leaving.
fn Race.note_lane_change(edit self, address: Address) {
  claim @has_only_noted(old self)

  from = @place_of(address)
  edit inquiry = @inquiry else return
  inquiry.trails[address].change_lanes(from)
}

fn Race.note_call(edit self, address: Address, trouble: Trouble) {
  claim @has_only_noted(old self) and @has_charged(old self, 1)

  place = @place_of(address)
  is_inner_lane = @track.is_inner_lane(place.side, @cars[address].stretch)
  has_asked = @cars[address].request == true
  edit inquiry = @inquiry else return
  edit trail = inquiry.trails[address]
  charge = match trouble {
    :slid_off => replace(edit trail, Trail()).charge_for_slide(place, is_inner_lane)
    :swiped => replace(edit trail, Trail()).charge_for_swipe(place, has_asked)
    :stalled => Charge { place, cause: :dead_strip }
    else => panic("no other trouble needs a marshal")
  }

  inquiry.log.call(address, charge, @now)
}

fn Race.note_answer(edit self, address: Address) {
  claim @has_only_noted(old self)

  edit inquiry = @inquiry else return
  inquiry.log.answer(address, @now)
}
