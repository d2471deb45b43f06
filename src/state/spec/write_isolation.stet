// What a project's change may touch, and what a manager's may.
part of state

// Nothing of another project's was added, edited or removed, and no limit was changed.
pub spec fn State.differs_only_for(self, project: ProjectId, before: State) -> Bool {
  (every id: UploadId {
    identical(@uploads.row(id), before.uploads.row(id))
      or are_own(project, @uploads.row(id)?.project, before.uploads.row(id)?.project)
  })
    and (every id: UploadId {
      identical(@objects.row(id), before.objects.row(id))
        or are_own(project, @objects.row(id)?.project, before.objects.row(id)?.project)
    })
    and (every key: PartKey {
      identical(@parts.row(key), before.parts.row(key))
        or are_own(project, @parts.row(key)?.project, before.parts.row(key)?.project)
    })
    and @has_same_limits(before)
}

// Whether a row is the project's, both before and after. It has no owner while it doesn't exist.
spec fn are_own(project: ProjectId, owner: ProjectId?, earlier_owner: ProjectId?) -> Bool {
  (owner else project) == project and (earlier_owner else project) == project
}

pub spec fn State.has_same_limits(self, before: State) -> Bool {
  @policy == before.policy
    and (every project: ProjectId { @has_same_limit(project, before) })
    and (every name: Name {
      @departments.row(name)?.limit == before.departments.row(name)?.limit
    })
}

// At most, the department's open uploads were removed and its projects' limits were changed. No
// object was touched, no project was added or removed, and the operator's numbers are as they were.
pub spec fn State.differs_only_for_manager(self, department: Name, before: State) -> Bool {
  (every id: UploadId { identical(@objects.row(id), before.objects.row(id)) })
    and (every id: UploadId {
      identical(@uploads.row(id), before.uploads.row(id)) or @has_lost(department, id, before)
    })
    and (every key: PartKey {
      identical(@parts.row(key), before.parts.row(key)) or @has_lost(department, key.0, before)
    })
    and (every project: ProjectId {
      project.department == department or @has_same_limit(project, before)
    })
    and (every project: ProjectId {
      @last_number(project) == before.last_number(project)
        and (@limit_of(project) is none) == (before.limit_of(project) is none)
    })
    and (every name: Name {
      @departments.row(name)?.limit == before.departments.row(name)?.limit
    })
    and @policy == before.policy
}

// Whether this was one of the department's open uploads, and is gone.
spec fn State.has_lost(self, department: Name, id: UploadId, before: State) -> Bool {
  before.uploads.row(id)?.project.department == department and @uploads.row(id) is none
}
