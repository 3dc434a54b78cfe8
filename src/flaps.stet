// What a switch does in a race. Its sensor reads a car's button, its spring may end that request,
// its flap moves once it's clear, and its fork sends each car the way that the flap points.
// switch.stet has a single switch's state and measurements.
part of race

fn Race.cross_sensor(edit self, address: Address, switch: Int) {
  proved require @can_attend(address)
  claim @has_gone_on(old self, address)

  is_changing_lane = @cars[address].decoder.command.is_changing_lane
  @cars[address].request = is_changing_lane
  @note_sensor(address)
  @switches[switch].request(is_changing_lane, @now)
  end = @switches[switch].request_end()
  if end != not_ever { @springs.set(switch, end) }
  @try_flap_soon(switch)
}

// Ends each request whose time has run out, and moves its flap unless a car is over it.
fn Race.release_springs(edit self, next: Int) {
  proved require 0 <= next <= @cycle and @is_ready(@now, next) and @minds_flaps(@now)
  claim @has_same_field(old self) and @is_ready(@now, next) and @stays_put(old self)
  claim @minds_flaps(@now) and not @should_retry and @moves_only_clear_flaps(old self)
  claim @has_same_noses(old self) and not @springs.is_due(@now)

  while @springs.take_due(@now) is some(switch) {
    // No car or flap moves yet, and each flap that now has a move to make is listed.
    invariant @has_only_sprung(old self) and @keeps_flaps(old self)

    @switches[switch].spring_back(@now)
    @try_flap_soon(switch)
  }

  proof resumes(old self, self, next)
  proof flaps_are_minded(old self, self, CarSet(), next)
  @settle_and_plan(next)
}

// Has a flap tried at the end of this tick, if it has a move to make.
inline fn Race.try_flap_soon(edit self, switch: Int) {
  if @switches[switch].is_settled() { return }
  @unsettled.push_unique(switch)
  @should_retry = true
}

fn Race.settle_switches(edit self) {
  proved require @has_sound_lanes(@now) and @is_within_lap()
  proved require every index in 0..@switches.size {
    @switches[index].is_settled() or @unsettled.has(index)
  }

  claim @has_sound_lanes(@now) and @follows(old self, nobody) and @has_same_noses(old self)
  claim @minds_flaps(@now) and not @should_retry and @moves_only_clear_flaps(old self)

  for done, index in copy @unsettled {
    invariant @has_sound_lanes(@now) and @follows(old self, nobody) and @has_same_noses(old self)
    invariant identical(@unsettled, old @unsettled) and @moves_only_clear_flaps(old self)
    invariant every other in 0..@switches.size {
      @switches[other].is_settled()
        or (not (old @switches)[other].is_settled()
          and if @unsettled[..done].has(other) { @is_held(@switches[other], @now) })
    }

    @settle(index)
  }

  spec tried = self
  @unsettled.retain(index => not @switches[index].is_settled())
  @should_retry = false
  prove every switch in @switches { @is_covered(switch) == tried.is_covered(switch) } by {
    covers_the_same(tried, self, switch)
  }

  prove every index in 0..@switches.size { @minds_flap(index, @now) } by {
    if not @switches[index].is_settled() {
      stays_held(tried, @now, self, @now, @switches[index], @switches[index])
    }
  }
}

inline fn Race.settle(edit self, index: Int) {
  proved require @has_sound_lanes(@now) and @is_within_lap()
  claim @has_sound_lanes(@now) and @follows(old self, nobody) and @has_same_noses(old self)
  claim identical(@unsettled, old @unsettled) and @keeps_waits(old self, @now, @now)
  claim 0 <= index < @switches.size == old @switches.size
    and @switches[index].starts == old @switches[index].starts
  claim every other in 0..@switches.size {
    other == index or @switches[other] == (old @switches)[other]
  }

  claim if @switches[index] != old @switches[index] {
    @switches[index].is_settled() and not @is_covered(@switches[index])
  }

  claim @switches[index].is_settled() or @is_held(@switches[index], @now)

  found = @switches[index].settle(edit @rings, @glides, @now)
  proof keeps_lanes(old self, self, @now)
  if found is some(obstacle) { @wait_for(obstacle) }

  proof covers_the_same(old self, self, @switches[index])
}

// A car goes the way that the flap points, whatever it asked for.
fn Race.take_fork(edit self, address: Address, is_thrown: Bool) {
  proved require @can_attend(address)
  claim @has_gone_on(old self, address)

  side = @cars[address].side
  if @cars[address].request is some(request) and request != is_thrown {
    @record(address, :misrouted)
  }

  if is_thrown {
    motion = @glides[address].at(@now)
    nose = @abreast_of(address, motion.nose)
    @leave_lane(address)
    if @join_lane(address, side.other(), Motion { ..motion, nose }, 0) is not none {
      return @skid(address, :swiped)
    }

    @note_lane_change(address)
    @cars[address].side = side.other()
  }

  @cars[address].request = none
}
