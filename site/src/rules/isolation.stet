// Whether equipment is safe to work on. This assumes the worst: a battery is a source, and power
// can come backward through a transformer, a UPS or the transfer switch. Only an open breaker
// stops it.
import ./paths { is_path, leads, reaches }
import ./plant { Breaker, Equipment, sources }

pub spec fn is_isolated(equipment: Equipment, open: [Breaker]) -> Bool {
  not reaches(sources, equipment, open, :either_way)
}

// Returns one of the ways by which a source still reaches the equipment.
pub fn live_path(equipment: Equipment, open: [Breaker]) -> List<Equipment>? {
  claim (result is none) == is_isolated(equipment, open)
  claim if result is some(path) { is_path(path, sources, equipment, open, :either_way) }

  var reach = paths.search(sources, open, :either_way)
  reach.swap_remove(equipment)
}

// Opening any one of these breaks the path.
pub fn breakers_along(path: [Equipment]) -> List<Breaker> {
  var along = List<Breaker>()
  for i in 1..path.size {
    along.append(Breaker.all.filter(breaker => leads(breaker, path[i - 1], path[i], :either_way)))
  }

  along
}

// While a crew's own breakers stay open, nothing that another crew opens or closes can hurt them.
pub proof fn stays_isolated(equipment: Equipment, own: [Breaker], open: [Breaker]) {
  require is_isolated(equipment, own)
  require every breaker in own { open.has(breaker) }
  claim is_isolated(equipment, open)

  paths.opening_reaches_no_more(sources, sources, equipment, own, open, :either_way)
}
