// A set of cars, with a bit for each address.
import ./packet { Address, address_count }

pub type CarSet { bits: u64 = 0 }

// `includes` for claims.
pub spec fn CarSet.has(self, car: Int) -> Bool {
  opaque

  claim if result { 0 <= car < address_count and @bits != 0 }

  has_bit(@bits, car)
}

pub inline fn CarSet.new() -> CarSet {
  claim every car: Address { not result.has(car) }

  CarSet {}
}

pub inline fn CarSet.is_empty(self) -> Bool {
  claim if result {
    every car: Address { not @has(car) }
  }

  @bits == 0
}

pub inline fn CarSet.includes(self, car: Address) -> Bool {
  claim result == @has(car)

  @bits & (u64(1) << car) != 0
}

pub inline fn CarSet.add(edit self, car: Address) {
  claim every other: Address { @has(other) == (other == car or (old self).has(other)) }

  @bits |= u64(1) << car
}

pub inline fn CarSet.remove(edit self, car: Address) {
  claim every other: Address { @has(other) == (other != car and (old self).has(other)) }

  @bits &= ~(u64(1) << car)
}

pub inline fn CarSet.union(self, other: CarSet) -> CarSet {
  claim every car: Address { result.has(car) == (@has(car) or other.has(car)) }

  CarSet { bits: @bits | other.bits }
}

pub inline fn CarSet.intersection(self, other: CarSet) -> CarSet {
  claim every car: Address { result.has(car) == (@has(car) and other.has(car)) }

  CarSet { bits: @bits & other.bits }
}

pub inline fn CarSet.difference(self, other: CarSet) -> CarSet {
  claim every car: Address { result.has(car) == (@has(car) and not other.has(car)) }

  CarSet { bits: @bits & ~other.bits }
}

// The car with the lowest address. There has to be one.
pub inline fn CarSet.first(self) -> Address {
  claim @has(result)

  @bits.trailing_zeros()
}

pub inline fn CarSet.take_first(edit self) -> Address {
  claim (old self).has(result)
  claim every other: Address { @has(other) == (other != result and (old self).has(other)) }

  car = @first()
  @bits &= @bits - 1
  car
}

test "cars are taken in the order of their addresses" {
  var cars = CarSet(), taken = List<Int>()
  for car in [63, 5, 0, 5] { cars.add(car) }
  while not cars.is_empty() { taken.push(cars.take_first()) }
  expect taken == [0, 5, 63]
}
