import ./helpers { booked }

fn losses_of(rack: Rack, exposures: [Exposure]) -> List<(Int, Loss)> {
  exposures.filter(it => it.rack == rack).map(it => (it.hour, it.loss))
}

test "two bookings that each leave one feed leave none in the hours that they share" {
  found = exposures_of(booked(10, 14, [:b8]), [booked(8, 12, [:a8])])
  expect losses_of(:r102, found) == [(10, :power), (11, :power), (12, :feed), (13, :feed)]
  expect losses_of(:r101, found) == [(10, :power), (11, :power)]
  expect affected_customers(found) == [:carrig, :puca, :slaney]
}

test "three bookings are judged together, and not in pairs" {
  (bypass, output) = (booked(0, 2, [:a6]), booked(1, 3, [:a5]))
  found = exposures_of(booked(0, 3, [:b9]), [output, bypass])
  expect losses_of(:r201, found) == [(0, :feed), (1, :power), (2, :both)]
}

test "work just before and just after doesn't count" {
  expect exposures_of(booked(10, 12, []), [booked(8, 10, [:a1]), booked(12, 14, [:b1])]).is_empty()
}

test "an exposure has grown if it has a new hour, a new rack or a new kind of loss" {
  accepted = Exposure { hour: 9, rack: :r102, loss: :feed }
  expect accepted.is_within([accepted])
  expect accepted.is_within([Exposure { ..accepted, loss: each(Loss.both, Loss.power) }])
  expect not Exposure { ..accepted, hour: 10 }.is_within([accepted])
  expect not Exposure { ..accepted, rack: :r103 }.is_within([accepted])
  expect not Exposure { ..accepted, loss: each(Loss.battery, Loss.both, Loss.power) }.is_within([
    accepted,
  ])
}
