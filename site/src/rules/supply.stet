// What each rack loses while some breakers are open. This counts only on what is sure to last:
// power flows downstream, and a battery is a backup that can't carry a rack through an hour.
import json { Json }
import ./paths { Reach, opening_reaches_no_more, reaches }
import ./plant { Breaker, Equipment, Rack }

pub table Loss | label: Str             | takes_battery: Bool | takes_feed: Bool {
  nothing      | "Protected"            | false               | false
  battery      | "No battery"           | true                | false
  feed         | "One feed"             | false               | true
  both         | "One feed, no battery" | true                | true
  power        | "No power"             | true                | true
}

pub Loss is Json

// Whether someone who accepted `accepted` has accepted this too. A lost battery and a lost feed are
// different risks, so neither is within the other.
pub fn Loss.is_within(self, accepted: Loss) -> Bool {
  claim result
    == (self == accepted
      or self == :nothing
      or accepted == :power
      or (accepted == :both and self != :power))

  (accepted.takes_battery or not @takes_battery)
    and (accepted.takes_feed or not @takes_feed)
    and (accepted == :power or self != :power)
}

// Only accepting an outage covers an outage, and accepting nothing covers no loss.
claim every accepted: Loss { Loss.power.is_within(accepted) == (accepted == :power) }
claim every loss: Loss { loss.is_within(:nothing) == (loss == :nothing) }

pub data RackLoss { rack: Rack, loss: Loss }

// A rack that has only ever had one feed has no second one to lose.
table loss_from(has_a: Bool, has_b: Bool, had_both: Bool, has_battery: Bool) -> Loss {
  false | false | _     | _     => :power
  true  | true  | _     | true  => :nothing
  true  | true  | _     | false => :battery
  _     | _     | false | true  => :nothing
  _     | _     | false | false => :battery
  _     | _     | true  | true  => :feed
  _     | _     | true  | false => :both
}

// Where each feed and the batteries can supply.
pub data Supply { from_a: Reach, from_b: Reach, from_battery: Reach }

pub fn Supply.new(open: [Breaker]) -> Supply {
  claim every rack: Rack { result.loss(rack) == loss_with(rack, open) }

  from_a = paths.search([:feed_a], open, :downstream)
  from_b = paths.search([:feed_b], open, :downstream)

  // A battery soon runs flat unless a feed reaches its UPS.
  var charged = List<Equipment>()
  if from_a.has(:ups_a) { charged.push(:battery_a) }
  if from_b.has(:ups_b) { charged.push(:battery_b) }

  Supply { from_a, from_b, from_battery: paths.search(charged, open, :downstream) }
}

pub fn Supply.loss(self, rack: Rack) -> Loss {
  loss_from(
    gets_to(@from_a, rack),
    gets_to(@from_b, rack),
    rack.has_two_feeds(),
    gets_to(@from_battery, rack),
  )
}

fn gets_to(reach: Reach, rack: Rack) -> Bool {
  reach.has(rack.cord) or (rack.second_cord is some(cord) and reach.has(cord))
}

// What a loss means, in terms of the paths that exist and not of how they're found.
pub spec fn loss_with(rack: Rack, open: [Breaker]) -> Loss {
  opaque

  has_a = supplies([:feed_a], rack, open)
  has_b = supplies([:feed_b], rack, open)
  loss_from(has_a, has_b, rack.has_two_feeds(), supplies(charged_batteries(open), rack, open))
}

spec fn supplies(starts: [Equipment], rack: Rack, open: [Breaker]) -> Bool {
  reaches(starts, rack.cord, open, :downstream)
    or (rack.second_cord is some(cord) and reaches(starts, cord, open, :downstream))
}

spec fn charged_batteries(open: [Breaker]) -> [Equipment] {
  a = if reaches([:feed_a], :ups_a, open, :downstream) { [Equipment.battery_a] } else { [] }
  b = if reaches([:feed_b], :ups_b, open, :downstream) { [Equipment.battery_b] } else { [] }
  a + b
}

// A customer is told of an outage just when neither feed has a path to the rack.
pub proof fn no_outage_is_missed(rack: Rack, open: [Breaker]) {
  claim (loss_with(rack, open) == :power)
    == not (supplies([:feed_a], rack, open) or supplies([:feed_b], rack, open))
}

// Opening more breakers never makes a rack look safer.
pub proof fn opening_never_helps(rack: Rack, open: [Breaker], more_open: [Breaker]) {
  require every breaker in open { more_open.has(breaker) }
  claim loss_with(rack, open).is_within(loss_with(rack, more_open))

  // No battery becomes charged that wasn't before.
  opening_reaches_no_more([:feed_a], [:feed_a], :ups_a, open, more_open, :downstream)
  opening_reaches_no_more([:feed_b], [:feed_b], :ups_b, open, more_open, :downstream)

  // So neither feed, and no battery, supplies the rack unless it did before.
  opening_supplies_no_more([:feed_a], [:feed_a], rack, open, more_open)
  opening_supplies_no_more([:feed_b], [:feed_b], rack, open, more_open)
  opening_supplies_no_more(
    charged_batteries(open),
    charged_batteries(more_open),
    rack,
    open,
    more_open,
  )
}

// A loss depends on which breakers are open, and not on how they're listed.
pub proof fn same_breakers_same_loss(one: [Breaker], other: [Breaker]) {
  require every breaker: Breaker { one.has(breaker) == other.has(breaker) }
  claim every rack: Rack { loss_with(rack, one) == loss_with(rack, other) } by {
    opening_never_helps(rack, one, other)
    opening_never_helps(rack, other, one)
  }
}

proof fn opening_supplies_no_more(
  starts: [Equipment],
  fewer_starts: [Equipment],
  rack: Rack,
  open: [Breaker],
  more_open: [Breaker],
) {
  require every start in fewer_starts { starts.has(start) }
  require every breaker in open { more_open.has(breaker) }
  claim if supplies(fewer_starts, rack, more_open) { supplies(starts, rack, open) }

  opening_reaches_no_more(starts, fewer_starts, rack.cord, open, more_open, :downstream)
  if rack.second_cord is some(cord) {
    opening_reaches_no_more(starts, fewer_starts, cord, open, more_open, :downstream)
  }
}
