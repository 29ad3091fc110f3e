// The made-up site: its equipment, the breakers between them, and the customers' racks.
import json { Json }

pub type Kind = feed | transformer | board | ups | battery | transfer_switch | pdu

pub table Equipment | tag: Str    | label: Str        | kind: Kind {
  feed_a            | "Feed A"    | "Feed A"          | :feed
  transformer_a     | "TX A"      | "Transformer A"   | :transformer
  main_board_a      | "Main A"    | "Main board A"    | :board
  ups_a             | "UPS A"     | "UPS A"           | :ups
  battery_a         | "Battery A" | "Battery A"       | :battery
  output_board_a    | "Output A"  | "Output board A"  | :board
  pdu_1a            | "PDU 1A"    | "PDU 1A"          | :pdu
  pdu_2a            | "PDU 2A"    | "PDU 2A"          | :pdu
  feed_b            | "Feed B"    | "Feed B"          | :feed
  transformer_b     | "TX B"      | "Transformer B"   | :transformer
  main_board_b      | "Main B"    | "Main board B"    | :board
  ups_b             | "UPS B"     | "UPS B"           | :ups
  battery_b         | "Battery B" | "Battery B"       | :battery
  output_board_b    | "Output B"  | "Output board B"  | :board
  pdu_1b            | "PDU 1B"    | "PDU 1B"          | :pdu
  pdu_2b            | "PDU 2B"    | "PDU 2B"          | :pdu
  transfer_switch   | "Transfer"  | "Transfer switch" | :transfer_switch
  pdu_3             | "PDU 3"     | "PDU 3"           | :pdu
}

// These stay live whichever breakers are open, so no permit can cover work on them.
pub const sources: List<Equipment> = [:feed_a, :feed_b, :battery_a, :battery_b]

// Power normally flows through a breaker from `from` to `to`. All of them are normally closed.
pub table Breaker | tag: Str | label: Str                | from: Equipment  | to: Equipment {
  a1              | "A1"     | "Feed A intake"           | :feed_a          | :transformer_a
  a2              | "A2"     | "Main board A incomer"    | :transformer_a   | :main_board_a
  a3              | "A3"     | "UPS A input"             | :main_board_a    | :ups_a
  a4              | "A4"     | "UPS A battery"           | :battery_a       | :ups_a
  a5              | "A5"     | "UPS A output"            | :ups_a           | :output_board_a
  a6              | "A6"     | "UPS A bypass"            | :main_board_a    | :output_board_a
  a7              | "A7"     | "Transfer switch input A" | :output_board_a  | :transfer_switch
  a8              | "A8"     | "PDU 1A supply"           | :output_board_a  | :pdu_1a
  a9              | "A9"     | "PDU 2A supply"           | :output_board_a  | :pdu_2a
  b1              | "B1"     | "Feed B intake"           | :feed_b          | :transformer_b
  b2              | "B2"     | "Main board B incomer"    | :transformer_b   | :main_board_b
  b3              | "B3"     | "UPS B input"             | :main_board_b    | :ups_b
  b4              | "B4"     | "UPS B battery"           | :battery_b       | :ups_b
  b5              | "B5"     | "UPS B output"            | :ups_b           | :output_board_b
  b6              | "B6"     | "UPS B bypass"            | :main_board_b    | :output_board_b
  b7              | "B7"     | "Transfer switch input B" | :output_board_b  | :transfer_switch
  b8              | "B8"     | "PDU 1B supply"           | :output_board_b  | :pdu_1b
  b9              | "B9"     | "PDU 2B supply"           | :output_board_b  | :pdu_2b
  t1              | "T1"     | "PDU 3 supply"            | :transfer_switch | :pdu_3
}

pub table Customer | label: Str {
  carrig           | "Carrig Mutual"
  fiachra          | "Fiachra Health"
  puca             | "Púca Games"
  slaney           | "Slaney Freight"
  tonn             | "Tonn Media"
}

// Each of a rack's cords is plugged into a power distribution unit, or PDU.
pub table Rack | number: Int | customer: Customer | cord: Equipment | second_cord: Equipment? {
  r101         | 101         | :puca              | :pdu_1a         | none
  r102         | 102         | :carrig            | :pdu_1a         | :pdu_1b
  r103         | 103         | :carrig            | :pdu_1a         | :pdu_1b
  r104         | 104         | :slaney            | :pdu_1a         | :pdu_1b
  r201         | 201         | :fiachra           | :pdu_2a         | :pdu_2b
  r202         | 202         | :fiachra           | :pdu_2a         | :pdu_2b
  r203         | 203         | :tonn              | :pdu_2a         | :pdu_2b
  r204         | 204         | :tonn              | :pdu_2b         | none
  r301         | 301         | :slaney            | :pdu_3          | none
  r302         | 302         | :slaney            | :pdu_3          | none
  r303         | 303         | :puca              | :pdu_3          | none
  r304         | 304         | :puca              | :pdu_3          | none
}

pub Equipment is Json
pub Breaker is Json
pub Customer is Json
pub Rack is Json

pub fn Rack.cords(self) -> List<Equipment> {
  if @second_cord is some(second) { [@cord, second] } else { [@cord] }
}

pub fn Rack.has_two_feeds(self) -> Bool { @second_cord is not none or @cord == :pdu_3 }

test "the sources are the feeds and the batteries" {
  equipment = each(Equipment.all)
  expect sources.has(equipment) == (equipment.kind is :feed | :battery)
}

test "every cord is plugged into a PDU" {
  expect Rack.all.all(rack => rack.cords().all(cord => cord.kind == :pdu))
}
