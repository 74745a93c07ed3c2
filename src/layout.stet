// The channels of an oasis: a tree with the source at its root, and gardens among its leaves.
import unicode
import ./units { Amount, Rate }

// A stretch's position in the layout. It also names the gate at that stretch's head.
pub type StretchId = Size

pub const source: StretchId = 0

// This is far more than any oasis has, and lets travel times and widths be added without overflow.
pub const max_stretches = 100_000_000

pub type Kind = source | channel | garden
pub type Width = Int where 1 <= it <= 1_000_000
pub type Delay = Int where 0 <= it <= max_stretches * units.max_amount

// A length of channel with no fork in it. Every stretch but the source has a gate at its head.
pub data Stretch {
  name: Text,
  kind: Kind,
  travel: Amount,    // minutes from its head to its end
  fill: Amount = 0,  // liters that must stand in it before any come out
  seep: Rate = Rate { liters_per_hour: 0 },
  width: Width = 1,  // of its gate, compared with the others at the same fork
}

// Where a stretch is in the tree.
pub data Place {
  stretch: Stretch,
  parent: StretchId?,
  branches: List<StretchId>,
  minutes_to_head: Delay,  // from the source
}

pub type Layout {
  pub readonly usual_flow: Rate,
  pub readonly places: List<Place>,
  ids: Map<Text, StretchId>,
}
  claim @places.size > 0 and @places[source].parent is none and @places[source].minutes_to_head == 0

  // Travel times add up along the way.
  claim every id, place in @places {
    if place.parent is some(parent) {
      parent < id
        and place.minutes_to_head
          == @places[parent].minutes_to_head + @places[parent].stretch.travel
    }
  }

  claim every id, place in @places {
    every branch in place.branches { branch < @places.size and @places[branch].parent == id }
  }

  claim every place in @places {
    every later in 0..place.branches.size {
      every earlier in 0..later { place.branches[earlier] < place.branches[later] }
    }
  }

  claim @places.size <= max_stretches and every _, id in @ids { id < @places.size }
  claim every id, place in @places {
    place.minutes_to_head <= id * units.max_amount and place.branches.size < @places.size
  }

pub fn Layout.new(take first: Stretch, usual_flow: Rate) -> Layout {
  ids = Map.of_pairs([(unicode.name_key(first.name), source)])
  root = Place { stretch: first, parent: none, branches: [], minutes_to_head: 0 }
  Layout { usual_flow, places: [root], ids }
}

// Adds a branch at the end of `parent`.
pub fn Layout.add(edit self, parent: StretchId, take stretch: Stretch) {
  require parent < @places.size < max_stretches

  id = @places.size
  minutes_to_head = @minutes_to_end(parent)
  @ids[unicode.name_key(stretch.name)] = id
  @places.push(Place { stretch, parent, branches: [], minutes_to_head })
  @places[parent].branches.push(id)
}

pub fn Layout.find(self, name: Str) -> StretchId? { @ids.get(unicode.name_key(name)) }

pub fn Layout.name(self, id: StretchId) -> Str {
  require id < @places.size

  @places[id].stretch.name
}

pub fn Layout.is_garden(self, id: StretchId) -> Bool {
  require id < @places.size

  @places[id].stretch.kind == :garden
}

// How long water takes from the source to the end of a stretch.
pub fn Layout.minutes_to_end(self, id: StretchId) -> Delay {
  require id < @places.size

  @places[id].minutes_to_head + @places[id].stretch.travel
}

// The stretches in which the ways to two gardens leave the last fork that they share.
pub fn Layout.parting(self, first: StretchId, second: StretchId) -> (StretchId, StretchId) {
  require first < @places.size and second < @places.size
  claim result.0 < @places.size and result.1 < @places.size
  claim @places[result.1].minutes_to_head <= @places[second].minutes_to_head

  var one = first, other = second
  while @places[one].parent is some(fork)
      and @places[other].parent is some(other_fork)
      and fork != other_fork {
    // A parent comes before its branches, so the later fork can't be the shared one.
    if fork > other_fork { one = fork } else { other = other_fork }
  }

  (one, other)
}

// For each stretch, whether it's on the way from the source to one of the goals.
pub fn Layout.ways_to(self, goals: [StretchId]) -> List<Bool> {
  proved require every goal in goals { goal < @places.size }
  claim result.size == @places.size
  claim every id, is_on_way in result { is_on_way == goals.any(goal => @leads_to(id, goal)) }

  var on_way = List.filled(@places.size, false)
  for goal in goals { on_way[goal] = true }

  // A parent comes before its branches, so one pass backward reaches the source.
  for id in reverse 0..@places.size {
    invariant on_way.size == @places.size and every goal in goals { on_way[goal] }
    invariant every other, is_on_way in on_way {
      if is_on_way { goals.any(goal => @leads_to(other, goal)) }
    }

    // This is what lets `has_whole_way` show that no stretch was missed.
    invariant has_parents(self, on_way, id)

    if on_way[id] and @places[id].parent is some(parent) {
      prove every goal in goals {
        if @leads_to(id, goal) { @leads_to(parent, goal) }
      } by {
        if @leads_to(id, goal) { one_way(self, parent, id, goal) }
      }

      on_way[parent] = true
    }
  }

  prove every goal in goals {
    every id, is_on_way in on_way { is_on_way or not @leads_to(id, goal) }
  } by {
    has_whole_way(self, on_way, goal)
  }

  on_way
}

// Whether each marked stretch, from `first` on, has its parent marked too.
spec fn has_parents(oasis: Layout, marked: [Bool], first: Int) -> Bool {
  marked.size == oasis.places.size and every id, place in oasis.places {
    if id >= first and marked[id] and place.parent is some(parent) { marked[parent] }
  }
}

proof fn has_whole_way(oasis: Layout, marked: [Bool], goal: StretchId) {
  require has_parents(oasis, marked, source) and goal < marked.size and marked[goal]
  decreases goal
  claim every id, is_marked in marked { is_marked or not oasis.leads_to(id, goal) }

  if oasis.places[goal].parent is some(parent) { has_whole_way(oasis, marked, parent) }
}

// Whether a stretch is on the way from the source to `goal`.
pub spec fn Layout.leads_to(self, id: Int, goal: Int) -> Bool {
  decreases goal
  claim if result { 0 <= id <= goal }

  place = @places.get(goal) else return false
  id == goal or (place.parent is some(parent) and @leads_to(id, parent))
}

// The stretch above one that's on the way is on the way too, and no other branch of it is.
pub proof fn one_way(oasis: Layout, parent: StretchId, branch: StretchId, goal: Int) {
  require branch < oasis.places.size and oasis.places[branch].parent == parent
  require oasis.leads_to(branch, goal)
  decreases goal
  claim oasis.leads_to(parent, goal)
  claim every other in oasis.places[parent].branches {
    other == branch or not oasis.leads_to(other, goal)
  }

  if goal != branch and oasis.places[goal].parent is some(above) {
    one_way(oasis, parent, branch, above)
  }
}
