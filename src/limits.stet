// The limits that the operator sets.
import json { Json }
import ./names { Caller, Name, ProjectId }
import ./quota { ByteCount }

// The projects' limits may add up to more than their department's.
pub data DepartmentLimits { limit: ByteCount, projects: Map<Name, ByteCount> }

pub type Lifetime = Int where 1 <= it <= 1_000_000_000  // In seconds, up to about 30 years.
pub type ConnectionLimit = Int where it >= 1

// An empty upload or part is charged no space, so each project also has a limit on their number.
pub data Policy {
  expire_after_seconds: Lifetime = 86_400,
  max_open_uploads: Size = 10_000,
  max_parts: Size = 100_000,
  max_connections: ConnectionLimit = 128,  // that are logged in, for each project or manager
}

pub Policy is Json

pub fn Policy.expire_after(self) -> Duration { Duration.from_seconds(@expire_after_seconds) }

// The contents of the limits file.
pub data Limits { departments: Map<Name, DepartmentLimits>, policy: Policy = Policy {} }

pub Limits is Json

pub fn Limits.has_project(self, project: ProjectId) -> Bool {
  @departments.get(project.department) is some(department) and department.projects.has(project.name)
}

pub spec fn Limits.number_for(self, project: ProjectId) -> ByteCount? {
  (try @departments.get(project.department)).projects.get(project.name)
}

pub fn Limits.has_caller(self, caller: Caller) -> Bool {
  match caller {
    :project(project) => @has_project(project)
    :manager(department) => @departments.has(department)
  }
}
