// Finds where power can get to while some breakers are open.
import ./plant { Breaker, Equipment }

// A load can count only on power that flows `downstream`, but a person can be hurt by power that
// flows `either_way`.
pub type Flow = downstream | either_way

// Each piece of equipment that can be reached, with a path that leads to it.
pub type Reach = Map<Equipment, List<Equipment>>

pub fn leads(breaker: Breaker, from: Equipment, to: Equipment, flow: Flow) -> Bool {
  is_forward = breaker.from == from and breaker.to == to
  is_backward = breaker.from == to and breaker.to == from
  is_forward or (flow == :either_way and is_backward)
}

pub spec fn conducts(from: Equipment, to: Equipment, open: [Breaker], flow: Flow) -> Bool {
  any breaker: Breaker { leads(breaker, from, to, flow) and not open.has(breaker) }
}

// A path begins at one of `starts`, and gets to `end` through closed breakers.
pub spec fn is_path(
  path: [Equipment],
  starts: [Equipment],
  end: Equipment,
  open: [Breaker],
  flow: Flow,
) -> Bool {
  path.size > 0
    and starts.has(path[0])
    and path[path.size - 1] == end
    and every i in 1..path.size { conducts(path[i - 1], path[i], open, flow) }
}

pub spec fn reaches(starts: [Equipment], end: Equipment, open: [Breaker], flow: Flow) -> Bool {
  any path: List<Equipment> { is_path(path, starts, end, open, flow) }
}

fn neighbors(from: Equipment, open: [Breaker], flow: Flow) -> List<Equipment> {
  claim every to: Equipment { result.has(to) == conducts(from, to, open, flow) }

  var found = List<Equipment>()
  for breaker in Breaker.all {
    if open.has(breaker) { continue }
    if breaker.from == from { found.push(breaker.to) }
    if breaker.to == from and flow == :either_way { found.push(breaker.from) }
  }

  found
}

// Searches breadth first, so that the paths which people are shown are short.
pub fn search(starts: [Equipment], open: [Breaker], flow: Flow) -> Reach {
  claim every end, path in result { is_path(path, starts, end, open, flow) }
  claim every end: Equipment { result.has(end) == reaches(starts, end, open, flow) }

  var reach = Reach(), queue = List<Equipment>(), done = 0
  for at, start in starts {
    invariant every earlier in starts[..at] { reach.has(earlier) }
    invariant every end: Equipment { reach.has(end) == queue.has(end) }

    reach[start] = [start]
    queue.push(start)
  }

  while done < queue.size {
    invariant every start in starts { reach.has(start) }
    invariant every end: Equipment { reach.has(end) == queue.has(end) }
    invariant every i in 0..done { is_explored(queue[i], reach, open, flow) }

    from = queue[done]
    path = copy (reach.get(from) else panic("only what has been reached is queued"))
    next = neighbors(from, open, flow)
    for at, to in next {
      invariant every start in starts { reach.has(start) }
      invariant every end: Equipment { reach.has(end) == queue.has(end) }
      invariant done < queue.size and queue[done] == from
      invariant every i in 0..done { is_explored(queue[i], reach, open, flow) }
      invariant every earlier in next[..at] { reach.has(earlier) }

      if reach.has(to) { continue }
      reach[to] = path + [to]
      queue.push(to)
    }

    done += 1
  }

  prove every end: Equipment {
    every path: List<Equipment> {
      if is_path(path, starts, end, open, flow) { reach.has(end) }
    }
  } by {
    paths_stay_inside(reach, path, starts, end, open, flow)
  }

  reach
}

spec fn is_explored(from: Equipment, reach: Reach, open: [Breaker], flow: Flow) -> Bool {
  every to: Equipment {
    if conducts(from, to, open, flow) { reach.has(to) }
  }
}

proof fn paths_stay_inside(
  reach: Reach,
  path: [Equipment],
  starts: [Equipment],
  end: Equipment,
  open: [Breaker],
  flow: Flow,
) {
  require every start in starts { reach.has(start) }
  require every from, _ in reach { is_explored(from, reach, open, flow) }
  require is_path(path, starts, end, open, flow)
  claim reach.has(end)

  if path.size > 1 {
    paths_stay_inside(reach, path[..path.size - 1], starts, path[path.size - 2], open, flow)
  }
}

// Opening more breakers, or starting from fewer places, never reaches anything new.
pub proof fn opening_reaches_no_more(
  starts: [Equipment],
  fewer_starts: [Equipment],
  end: Equipment,
  open: [Breaker],
  more_open: [Breaker],
  flow: Flow,
) {
  require every start in fewer_starts { starts.has(start) }
  require every breaker in open { more_open.has(breaker) }
  claim if reaches(fewer_starts, end, more_open, flow) { reaches(starts, end, open, flow) }
}
