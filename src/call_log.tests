import ./causes { Place }

const strip = Charge { place: Place { piece: 1, side: :left }, cause: :dead_strip }
const dust = Charge { ..strip, cause: :noise }

test "waits add up by charge, though they overlap, take no time or outlast the race" {
  var log = CallLog(3)
  log.call(0, strip, 10)
  log.call(1, strip, 20)
  log.answer(1, 25)
  log.answer(0, 110)
  log.call(0, dust, 200)
  log.answer(0, 200)
  log.call(2, strip, 300)
  expect log.into_tolls(1300)
    == Map.of_pairs([(strip, Toll { calls: 3, ticks: 1105 }), (dust, Toll { calls: 1, ticks: 0 })])
}
