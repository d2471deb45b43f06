// Counts each project's logged-in connections. Each of them holds a Place for as long as it lasts.
import ./limits { ConnectionLimit }
import ./names { ProjectId }

pub shared port Places = Occupancy { occupy, release }

// It's given back when it's dropped, even if a panic or a limit ends its connection.
pub unique type Place { project: ProjectId, id: Int } cleanup Places.release(project, id)

// The places have ids, and aren't just counted, since a cleanup may be run twice.
pub type Occupancy {
  limit: ConnectionLimit,
  taken: Map<ProjectId, Set<Int>> = Map(),
  next_id: Int = 0,
}
  claim every _, ids in @taken {
    ids.size <= @limit and (every id in ids { id < @next_id })
  }

pub fn Occupancy.new(limit: ConnectionLimit) -> Occupancy { Occupancy { limit } }

spec fn Occupancy.count(self, project: ProjectId) -> Int { @taken.get(project)?.size else 0 }

spec fn Occupancy.holds(self, project: ProjectId, id: Int) -> Bool {
  @taken.get(project) is some(ids) and ids.has(id)
}

fn Occupancy.occupy(edit self, project: ProjectId) -> Place? {
  // Only a project that has all of its own places is refused, and any other gets a new one.
  claim (result is none) == ((old self).count(project) == @limit)
  claim every other: ProjectId {
    @count(other)
      == (old self).count(other) + if result is not none and other == project { 1 } else { 0 }
  }

  claim if result is some(place) {
    place.project == project
      and @holds(project, place.id)
      and not (old self).holds(project, place.id)
  }

  edit ids = @taken.get_or_insert(project, Set())
  if ids.size >= @limit { return none }

  id = @next_id
  _ = ids.add(id)
  @next_id += 1
  Place { project, id }
}

fn Occupancy.release(edit self, project: ProjectId, id: Int) {
  if edit @taken.get(project) is some(ids) { _ = ids.swap_remove(id) }
}
