// Charges space to a project and to its department, and gives it back.
part of state

pub fn State.project_quota(self, project: ProjectId) -> Quota {
  @projects.get(project) else panic("a token's project has a quota")
}

pub fn State.department_quota(self, department: Name) -> Quota {
  @departments.get(department) else panic("a caller's department has a quota")
}

fn State.reserve(edit self, project: ProjectId, size: ByteCount) {
  own = @project_quota(project)
  department = @department_quota(project.department)
  match quota.refusing_level(own, department, size) {
    some(:project) => fail Refusal.over_project_limit(project, own, size)
    some(:department) => fail Refusal.over_department_limit(project.department, department, size)
    none => @edit_quotas(project, held => held.reserve(size))
  }
}

fn State.release(edit self, part: Part) {
  @edit_quotas(part.project, held => held.release(part.stored_bytes(), part.reserved_bytes()))
}

// Makes the same edit to a project's quota and to its department's.
inline fn State.edit_quotas(edit self, project: ProjectId, make_edit: fn(edit Quota)) {
  var own = @project_quota(project), department = @department_quota(project.department)
  make_edit(edit own)
  make_edit(edit department)
  @projects.put(project, own)
  @departments.put(project.department, department)
}
