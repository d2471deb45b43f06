// What a start does with the operator's limits file. A manager's SETLIMITS is in oversight.stet.
part of state

// New limits would leave a project or a department with less space than it's using.
pub data LimitTooLow { owner: Text, charged: Int }

pub LimitTooLow is Shown {
  fn text(self) -> LogLine {
    "{@owner} needs a limit of at least the {@charged} bytes that it uses"
  }
}

// Returns the projects that have an upload or an object, but aren't in the limits file. Their
// quotas can't show that, since either may be empty.
pub fn State.unlisted_owners(self, wanted: Limits) -> Set<ProjectId> {
  claim every id: UploadId {
    if @owner_of(id) is some(owner) { wanted.has_project(owner) or result.has(owner) }
  }

  var unlisted = Set<ProjectId>()
  for row in @uploads.all() {
    invariant every id: UploadId {
      if @uploads.row(id) is some(upload) and _rest.rows_left().get(id) is none {
        wanted.has_project(upload.project) or unlisted.has(upload.project)
      }
    }

    if not wanted.has_project(row.value().project) { _ = unlisted.add(row.value().project) }
  }

  for row in @objects.all() {
    invariant every id: UploadId {
      if @owner_of(id) is some(owner)
          and (@uploads.row(id) is not none or _rest.rows_left().get(id) is none) {
        wanted.has_project(owner) or unlisted.has(owner)
      }
    }

    if not wanted.has_project(row.value().project) { _ = unlisted.add(row.value().project) }
  }

  unlisted
}

// Returns the project's number in the limits file at the last successful start.
fn State.file_limit(self, project: ProjectId) -> ByteCount? {
  @overrides.get(project)?.file_limit else @projects.get(project)?.limit
}

// Makes the saved quotas match the limits file, except that a project keeps its manager's limit
// until its number in the file changes. What the file no longer lists gets a limit of 0.
pub fn State.apply_limits_file(edit self, wanted: Limits) {
  claim if succeeds { @follows(wanted, old self) }
  claim if (old self).is_balanced() { @is_balanced() }

  @policy = wanted.policy
  for name in @departments.all().keys() {
    if not wanted.departments.has(name) { @set_department_limit(name, 0) }
  }

  @clear_unlisted_projects(wanted)
  for department, entry in wanted.departments {
    invariant every done, its in wanted.departments {
      _rest.has(done) or @departments.row(done)?.limit == its.limit
    }

    invariant every project: ProjectId {
      if _rest.has(project.department) and wanted.has_project(project) {
        @has_same_limit(project, old self)
      } else {
        @follows_number(project, wanted.number_for(project), old self)
      }
    }

    @set_department_limit(department, entry.limit)
    @apply_project_numbers(department, entry.projects)
  }
}

fn State.clear_unlisted_projects(edit self, wanted: Limits) {
  claim if succeeds {
    every project: ProjectId {
      if wanted.has_project(project) {
        @has_same_limit(project, old self)
      } else {
        @is_cleared(project)
      }
    }
  }

  claim if (old self).is_balanced() { @is_balanced() }

  projects = @projects.all().keys()
  for done, project in projects {
    invariant every i in 0..done { wanted.has_project(projects[i]) or @is_cleared(projects[i]) }
    invariant every other: ProjectId {
      @has_same_limit(other, old self) or (not wanted.has_project(other) and @is_cleared(other))
    }

    if not wanted.has_project(project) { @set_project_limit(project, 0) }
  }
}

fn State.apply_project_numbers(edit self, department: Name, wanted: Map<Name, ByteCount>) {
  claim if succeeds {
    every project: ProjectId {
      if project.department == department and wanted.has(project.name) {
        @follows_number(project, wanted.get(project.name), old self)
      } else {
        @has_same_limit(project, old self)
      }
    }
  }

  claim if (old self).is_balanced() { @is_balanced() }

  for name, limit in wanted {
    invariant every other: ProjectId {
      if other.department == department and wanted.has(other.name) and not _rest.has(other.name) {
        @follows_number(other, wanted.get(other.name), old self)
      } else {
        @has_same_limit(other, old self)
      }
    }

    project = ProjectId { department, name }
    if @file_limit(project) != limit { @set_project_limit(project, limit) }
  }
}

// Returns whether apply_limits_file would change nothing.
pub fn State.matches_limits_file(self, wanted: Limits) -> Bool {
  claim if result { @follows(wanted, self) }

  for name, held in @departments.all().to_map() {
    if not wanted.departments.has(name) and held.limit != 0 { return false }
  }

  quotas = @projects.all().to_map()
  for project, held in quotas {
    invariant every other: ProjectId {
      _rest.has(other) or wanted.has_project(other) or @is_cleared(other)
    }

    if wanted.has_project(project) { continue }
    if held.limit != 0 or @overrides.has(project) { return false }
  }

  for department, entry in wanted.departments {
    invariant every other: ProjectId {
      if wanted.has_project(other) and not _rest.has(other.department) {
        @last_number(other) == wanted.number_for(other)
      }
    }

    if @departments.get(department)?.limit != entry.limit { return false }
    for name, limit in entry.projects {
      invariant every other: ProjectId {
        if other.department == department
            and entry.projects.has(other.name)
            and not _rest.has(other.name) {
          @last_number(other) == entry.projects.get(other.name)
        }
      }

      if @file_limit(ProjectId { department, name }) != limit { return false }
    }
  }

  @policy == wanted.policy
}

fn State.set_department_limit(edit self, name: Name, limit: ByteCount) {
  claim if succeeds {
    @departments.row(name)?.limit == limit and @departments.differs_only_at(old @departments, name)
  }

  claim if (old self).is_balanced() { @is_balanced() }

  @departments.put(name, with_limit(name, @departments.get(name), limit))
}

fn State.set_project_limit(edit self, project: ProjectId, limit: ByteCount) {
  claim if succeeds {
    @projects.row(project)?.limit == limit
      and @projects.differs_only_at(old @projects, project)
      and @overrides.row(project) is none
      and @overrides.differs_only_at(old @overrides, project)
  }

  claim if (old self).is_balanced() { @is_balanced() }

  @projects.put(project, with_limit("{project}", @projects.get(project), limit))
  @overrides.remove(project)
}

fn with_limit(owner: Str, saved: Quota?, limit: ByteCount) -> Quota {
  current = saved else return Quota(limit)
  current.with_limit(limit) else fail LimitTooLow { owner, charged: current.charged() }
}
