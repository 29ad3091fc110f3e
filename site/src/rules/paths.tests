test "with a UPS's output open, power goes round by the bypass" {
  reach = search([:feed_a], [:a5], :downstream)
  expect reach.get(:pdu_1a) == [:feed_a, :transformer_a, :main_board_a, :output_board_a, :pdu_1a]
}

test "the transfer switch doesn't supply one side from the other, but may leak to it" {
  expect not search([:feed_a], [], :downstream).has(:output_board_b)
  expect search([:feed_a], [], :either_way).has(:output_board_b)
}

test "an open intake leaves only the feed" {
  expect search([:feed_b], [:b1], :either_way).keys() == [:feed_b]
}

test "nothing is reached from nowhere" { expect search([], [], :either_way).is_empty() }
