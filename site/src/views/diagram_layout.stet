// Where things go in the single-line diagram. Side B is the mirror image of side A.
import ../rules/plant { Breaker, Equipment, Rack }

pub const width = 900
pub const height = 500
const middle = height / 2

pub table place_of(equipment: Equipment) -> (Int, Int) {
  :feed_a          => (48, 78)
  :transformer_a   => (172, 78)
  :main_board_a    => (296, 78)
  :ups_a           => (420, 78)
  :battery_a       => (420, 170)
  :output_board_a  => (544, 78)
  :pdu_1a          => (672, 78)
  :pdu_2a          => (822, 78)
  :feed_b          => (48, 422)
  :transformer_b   => (172, 422)
  :main_board_b    => (296, 422)
  :ups_b           => (420, 422)
  :battery_b       => (420, 330)
  :output_board_b  => (544, 422)
  :pdu_1b          => (672, 422)
  :pdu_2b          => (822, 422)
  :transfer_switch => (544, middle)
  :pdu_3           => (420, middle)
}

pub fn place_of_rack(rack: Rack) -> (Int, Int) {
  position = rack.number % 100 - 1
  match rack.number / 100 {
    1 => (672, 151 + position * 66)
    2 => (822, 151 + position * 66)
    else => (140 + position % 2 * 130, 204 + position / 2 * 92)
  }
}

// Where a breaker is, with SVG paths for the wire that comes to it and the wire that leaves it.
pub data Run { x: Int, y: Int, is_upright: Bool, incoming: Text, outgoing: Text }

pub fn run_of(breaker: Breaker) -> Run {
  (from_x, from_y) = place_of(breaker.from)
  (to_x, to_y) = place_of(breaker.to)
  x = (from_x + to_x) / 2

  // These have to go round the equipment that's between their ends.
  y = match breaker {
    :a6 | :a9 => 38
    :b6 | :b9 => height - 38
    else => (from_y + to_y) / 2
  }

  // Two such wires meet at an output board, and mustn't look as if they're joined outside it.
  inset = if from_x == to_x { 0 } else { 16 }
  Run {
    x,
    y,
    is_upright: from_x == to_x,
    incoming: "M{from_x + inset} {from_y}V{y}H{x}",
    outgoing: "M{x} {y}H{to_x - inset}V{to_y}",
  }
}

// Where the breaker's tag goes, from its own middle.
pub fn Run.tag_offset(self) -> (Int, Int) {
  if @is_upright { (-25, 0) } else if @y > middle { (0, 22) } else { (0, -24) }
}

// In rows 1 and 2, side A's cords run down the left of the racks, and side B's up the right.
pub fn cord_path(pdu: Equipment, rack: Rack) -> Text {
  (x, y) = place_of(pdu)
  (rack_x, rack_y) = place_of_rack(rack)
  if y == middle { return "M{x} {y}H{rack_x}V{rack_y}" }
  side = if y < middle { -1 } else { 1 }
  "M{x} {y}v{-30 * side}h{66 * side}V{rack_y}H{rack_x}"
}
