test "speed moves toward the target at the motor's rates, and stays there" {
  motor = Motor { target: 250_000, rise: 100_000, fall: 200_000 }
  rising = Glide(7, Motion { nose: 100, speed: 0 }, motor)
  expect [8, 9, 10, 11].map(tick => rising.at(tick).speed) == [100_000, 200_000, 250_000, 250_000]
  falling = Glide(11, rising.at(11), Motor { ..motor, target: 0 })
  expect [12, 13].map(tick => falling.at(tick).speed) == [50_000, 0]
  expect falling.at(7_200_000_000) == Motion { nose: 850_100, speed: 0 }
}

test "a glide goes where a car goes that's moved in every tick" (speed: Speed, motor: Motor) {
  var motion = Motion { nose: 5, speed }
  glide = Glide(3, motion, motor)
  for tick in 3..200 {
    expect glide.at(tick) == motion
    motion.speed = motor.speed_after(motion.speed)
    motion.nose += motion.speed
  }
}

test "the tick that reaches a place is the first, or just before it" (speed: Speed, motor: Motor) {
  glide = Glide(0, Motion { nose: 0, speed }, motor)
  for tick in 1..100 {
    (before, after) = (glide.at(tick - 1).nose, glide.at(tick).nose)
    if before == after { break }
    expect glide.tick_reaching(after) == tick
    expect max(tick - 1, 1) <= glide.tick_reaching(before + 1) <= tick
  }
}

test "the longest race at the highest speed overflows nothing" {
  motor = Motor { target: max_speed, rise: max_rate, fall: max_rate }
  glide = Glide(0, Motion { nose: 0, speed: max_speed }, motor)
  expect glide.at(7_200_000_000).nose == 720_000_000_000_000_000
}
