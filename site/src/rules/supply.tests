fn racks_that_lose(loss: Loss, open: [Breaker]) -> List<Int> {
  supply = Supply(open)
  Rack.all.filter(rack => supply.loss(rack) == loss).map(rack => rack.number)
}

test "with every breaker closed, nothing is lost" {
  expect racks_that_lose(:nothing, []).size == 12
}

test "the racks that are said to have two feeds are those that both feeds reach" {
  (supply, rack) = (Supply([]), each(Rack.all))
  expect rack.has_two_feeds() == (gets_to(supply.from_a, rack) and gets_to(supply.from_b, rack))
}

test "a PDU takes the power from a rack with one cord, and a feed from one with two" {
  expect racks_that_lose(:power, [:a8]) == [101]
  expect racks_that_lose(:feed, [:a8]) == [102, 103, 104]
  expect racks_that_lose(:power, [:a8, :b8]) == [101, 102, 103, 104]
}

test "a battery doesn't stand in for a feed" {
  expect racks_that_lose(:power, [:b1]) == [204]
  expect racks_that_lose(:feed, [:b1]).size == 10
  expect racks_that_lose(:power, [:a1, :b1]).size == 12
}

test "the transfer switch moves row 3 to the other feed" {
  expect racks_that_lose(:feed, [:a7]) == [301, 302, 303, 304]
  expect racks_that_lose(:power, [:a7, :b7]) == [301, 302, 303, 304]
  expect racks_that_lose(:power, [:t1]) == [301, 302, 303, 304]
}

test "a UPS on bypass exposes only the racks that the other UPS can't back up" {
  expect racks_that_lose(:battery, [:a3, :a4, :a5]) == [101]
  expect racks_that_lose(:nothing, [:a3, :a4, :a5]).size == 11
  expect racks_that_lose(:battery, [:a5, :b4]).size == 12
}

test "a battery that isn't being charged is no backup" {
  expect racks_that_lose(:battery, [:a3]) == [101]
  expect racks_that_lose(:both, [:a1, :b4]) == [102, 103, 104, 201, 202, 203, 301, 302, 303, 304]
}
