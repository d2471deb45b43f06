// What one project's replies may depend on. read_isolation_proofs.stet holds them to it.
part of state

// Whether two states differ only in other projects' rows, with the same totals for the department.
pub spec fn State.looks_same_to(self, project: ProjectId, other: State) -> Bool {
  identical(@projects.row(project), other.projects.row(project))
    and identical(@departments.row(project.department), other.departments.row(project.department))
    and (every id: UploadId {
      if @owner_of(id) == project or other.owner_of(id) == project {
        identical(@uploads.row(id), other.uploads.row(id))
          and identical(@objects.row(id), other.objects.row(id))
      }
    })
    and (every key: PartKey {
      if @owner_of(key.0) == project { identical(@parts.row(key), other.parts.row(key)) }
    })
}
