// The limits that the operator sets.
import json { Json }
import ./names { Name, ProjectId }
import ./quota { ByteCount }

// The projects' limits may add up to more than their department's.
pub data DepartmentLimits { limit: ByteCount, projects: Map<Name, ByteCount> }

// The contents of the limits file.
pub data Limits { departments: Map<Name, DepartmentLimits> }

pub Limits is Json

pub fn Limits.has_project(self, project: ProjectId) -> Bool {
  @departments.get(project.department) is some(department) and department.projects.has(project.name)
}
