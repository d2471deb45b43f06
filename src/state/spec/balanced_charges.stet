// What it means for the charges to be right. This is only for proofs: State.rules has every change
// keep it true, and a new State starts out that way.
part of state

// Each project and each department is charged for just what its parts store and reserve.
pub spec fn State.is_balanced(self) -> Bool {
  (every project: ProjectId {
    (@projects.row(project)?.stored else 0) == @stored_in_project(project)
      and (@projects.row(project)?.reserved else 0) == @reserved_in_project(project)
  })
    and (every name: Name {
      (@departments.row(name)?.stored else 0) == @stored_in_department(name)
        and (@departments.row(name)?.reserved else 0) == @reserved_in_department(name)
    })
}

spec fn State.stored_in_project(self, project: ProjectId) -> Int {
  @parts.sum(part => if part.project == project and part.status is :stored(_, _) {
    part.size
  } else {
    0
  })
}

spec fn State.reserved_in_project(self, project: ProjectId) -> Int {
  @parts.sum(part => if part.project == project and part.status is not :stored(_, _) {
    part.size
  } else {
    0
  })
}

spec fn State.stored_in_department(self, name: Name) -> Int {
  @parts.sum(part => if part.project.department == name and part.status is :stored(_, _) {
    part.size
  } else {
    0
  })
}

spec fn State.reserved_in_department(self, name: Name) -> Int {
  @parts.sum(part => if part.project.department == name and part.status is not :stored(_, _) {
    part.size
  } else {
    0
  })
}

pub proof fn new_state_is_balanced() { claim State {}.is_balanced() }

// So it's the parts themselves that are within the limits, and not just the counts that are kept.
pub proof fn parts_are_within_limits(saved: State, project: ProjectId, department: Name) {
  require saved.is_balanced()

  claim saved.stored_in_project(project) + saved.reserved_in_project(project)
    <= (saved.projects.row(project)?.limit else 0)
  claim saved.stored_in_department(department) + saved.reserved_in_department(department)
    <= (saved.departments.row(department)?.limit else 0)
}
