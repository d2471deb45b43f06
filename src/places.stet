// Counts each caller's logged-in connections. Each of them holds a Place for as long as it lasts.
import ./limits { ConnectionLimit }
import ./names { Caller }

pub shared port Places = Occupancy { occupy, release }

// It's given back when it's dropped, even if a panic or a limit ends its connection.
pub unique type Place { caller: Caller, id: Int } cleanup Places.release(caller, id)

// The places have ids, and aren't just counted, since a cleanup may be run twice.
pub type Occupancy {
  limit: ConnectionLimit,
  taken: Map<Caller, Set<Int>> = Map(),
  next_id: Int = 0,
}
  claim every _, ids in @taken {
    ids.size <= @limit and (every id in ids { id < @next_id })
  }

pub fn Occupancy.new(limit: ConnectionLimit) -> Occupancy { Occupancy { limit } }

spec fn Occupancy.count(self, caller: Caller) -> Int { @taken.get(caller)?.size else 0 }

spec fn Occupancy.holds(self, caller: Caller, id: Int) -> Bool {
  @taken.get(caller) is some(ids) and ids.has(id)
}

fn Occupancy.occupy(edit self, caller: Caller) -> Place? {
  // Only a caller that has all of its own places is refused, and any other gets a new one.
  claim (result is none) == ((old self).count(caller) == @limit)
  claim every other: Caller {
    @count(other)
      == (old self).count(other) + if result is not none and other == caller { 1 } else { 0 }
  }

  claim if result is some(place) {
    place.caller == caller and @holds(caller, place.id) and not (old self).holds(caller, place.id)
  }

  edit ids = @taken.get_or_insert(caller, Set())
  if ids.size >= @limit { return none }

  id = @next_id
  _ = ids.add(id)
  @next_id += 1
  Place { caller, id }
}

fn Occupancy.release(edit self, caller: Caller, id: Int) {
  if edit @taken.get(caller) is some(ids) { _ = ids.swap_remove(id) }
}
