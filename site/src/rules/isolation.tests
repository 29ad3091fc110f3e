test "a UPS is live until its input, its battery and its output are all open" {
  expect live_path(:ups_a, [:a3, :a5]) == [:battery_a, :ups_a]
  expect live_path(:ups_a, [:a4, :a5]) == [:feed_a, :transformer_a, :main_board_a, :ups_a]
  expect breakers_along(live_path(:ups_a, [:a3, :a4]) else []) == [:a1, :a2, :a6, :a5]
  expect live_path(:ups_a, [:a3, :a4, :a5]) is none
}

test "a transformer can be fed backward from the battery" {
  expect live_path(:transformer_b, [:b1]) == [:battery_b, :ups_b, :main_board_b, :transformer_b]
  expect live_path(:transformer_b, [:b1, :b2]) is none
}

test "the matching breaker on the wrong side isolates nothing" {
  expect live_path(:pdu_1a, [:b8]) is not none
  expect live_path(:pdu_1a, [:a8]) is none
}

test "equipment can be isolated from further away" { expect live_path(:pdu_3, [:a7, :b7]) is none }

test "a source is never isolated" { expect live_path(each(sources), Breaker.all) is not none }
