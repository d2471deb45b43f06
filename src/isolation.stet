// Keeps each project's changes away from the others, and each manager's within its department.
part of state

// Makes a change that a project asked for. main.stet claims that requests have no other way to make
// one, so a request that's added later has to keep to its own project too. `make_change` is passed
// the project, since a proof doesn't know which one it has captured.
pub inline fn change_for<T: Copy + Owned, E: Copy + Owned>(
  project: ProjectId,
  make_change: fn(edit State, edit Tx, ProjectId) -> T fails E,
) -> T {
  database.change(rules.no_caller(), (draft, tx) => draft.edit_for(edit tx, project, make_change))
}

inline fn State.edit_for<T, E>(
  edit self,
  edit tx: Tx,
  project: ProjectId,
  make_change: fn(edit State, edit Tx, ProjectId) -> T fails E,
) -> T {
  spec before = self
  outcome = make_change(edit self, edit tx, project)
  proved require if before.is_consistent() { @differs_only_for(project, before) }
  outcome
}

// Nothing of another project's was added, edited or removed, and no limit was changed.
pub spec fn State.differs_only_for(self, project: ProjectId, before: State) -> Bool {
  (every id: UploadId {
    identical(@uploads.row(id), before.uploads.row(id))
      or are_own(project, @uploads.row(id)?.project, before.uploads.row(id)?.project)
  })
    and (every id: UploadId {
      identical(@objects.row(id), before.objects.row(id))
        or are_own(project, @objects.row(id)?.project, before.objects.row(id)?.project)
    })
    and (every key: PartKey {
      identical(@parts.row(key), before.parts.row(key))
        or are_own(project, @parts.row(key)?.project, before.parts.row(key)?.project)
    })
    and @has_same_limits(before)
}

// Whether a row is the project's, both before and after. It has no owner while it doesn't exist.
spec fn are_own(project: ProjectId, owner: ProjectId?, earlier_owner: ProjectId?) -> Bool {
  (owner else project) == project and (earlier_owner else project) == project
}

pub spec fn State.has_same_limits(self, before: State) -> Bool {
  @policy == before.policy
    and (every project: ProjectId { @has_same_limit(project, before) })
    and (every name: Name {
      @departments.row(name)?.limit == before.departments.row(name)?.limit
    })
}

// Makes a change that a manager asked for, as change_for does for a project.
pub inline fn change_for_manager<T: Copy + Owned, E: Copy + Owned>(
  department: Name,
  make_change: fn(edit State, edit Tx, Name) -> T fails E,
) -> T {
  database.change(
    rules.no_caller(),
    (draft, tx) => draft.edit_for_manager(edit tx, department, make_change),
  )
}

inline fn State.edit_for_manager<T, E>(
  edit self,
  edit tx: Tx,
  department: Name,
  make_change: fn(edit State, edit Tx, Name) -> T fails E,
) -> T {
  spec before = self
  outcome = make_change(edit self, edit tx, department)
  proved require if before.is_consistent() { @differs_only_for_manager(department, before) }
  outcome
}

// At most, the department's open uploads were removed and its projects' limits were changed. No
// object was touched, no project was added or removed, and the operator's numbers are as they were.
pub spec fn State.differs_only_for_manager(self, department: Name, before: State) -> Bool {
  (every id: UploadId { identical(@objects.row(id), before.objects.row(id)) })
    and (every id: UploadId {
      identical(@uploads.row(id), before.uploads.row(id)) or @has_lost(department, id, before)
    })
    and (every key: PartKey {
      identical(@parts.row(key), before.parts.row(key)) or @has_lost(department, key.0, before)
    })
    and (every project: ProjectId {
      project.department == department or @has_same_limit(project, before)
    })
    and (every project: ProjectId {
      @last_number(project) == before.last_number(project)
        and (@limit_of(project) is none) == (before.limit_of(project) is none)
    })
    and (every name: Name {
      @departments.row(name)?.limit == before.departments.row(name)?.limit
    })
    and @policy == before.policy
}

// Whether this was one of the department's open uploads, and is gone.
spec fn State.has_lost(self, department: Name, id: UploadId, before: State) -> Bool {
  before.uploads.row(id)?.project.department == department and @uploads.row(id) is none
}

// Whether two states differ only in other projects' rows, with the same totals for the department.
pub spec fn State.looks_same_to(self, project: ProjectId, other: State) -> Bool {
  identical(@projects.row(project), other.projects.row(project))
    and identical(@departments.row(project.department), other.departments.row(project.department))
    and (every id: UploadId {
      if @owner_of(id) == project or other.owner_of(id) == project {
        identical(@uploads.row(id), other.uploads.row(id))
          and identical(@objects.row(id), other.objects.row(id))
      }
    })
    and (every key: PartKey {
      if @owner_of(key.0) == project { identical(@parts.row(key), other.parts.row(key)) }
    })
}
