// Which limits have to apply after a start.
part of state

// Whether the limits are what a start with this file has to make of those in `before`.
spec fn State.follows(self, wanted: Limits, before: State) -> Bool {
  @policy == wanted.policy
    and (every name, entry in wanted.departments { @departments.row(name)?.limit == entry.limit })
    and (every project: ProjectId { @follows_number(project, wanted.number_for(project), before) })
}

// A number that's the same as at the last start changes nothing, and any other is the new limit.
spec fn State.follows_number(self, project: ProjectId, number: ByteCount?, before: State) -> Bool {
  if number is none { return @is_cleared(project) }

  @last_number(project) == number
    and @limit_of(project)
      == if number == before.last_number(project) { before.limit_of(project) } else { number }
}

// A project that's left out of the file keeps nothing of its manager's.
spec fn State.is_cleared(self, project: ProjectId) -> Bool {
  @limit_of(project) is none or (@limit_of(project) == 0 and @overrides.row(project) is none)
}

spec fn State.limit_of(self, project: ProjectId) -> ByteCount? { @projects.row(project)?.limit }

// What file_limit has to return.
spec fn State.last_number(self, project: ProjectId) -> ByteCount? {
  if @overrides.row(project) is some(override) { override.file_limit } else { @limit_of(project) }
}

spec fn State.has_same_limit(self, project: ProjectId, before: State) -> Bool {
  @limit_of(project) == before.limit_of(project)
    and @overrides.row(project) == before.overrides.row(project)
}
