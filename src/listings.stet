// What a project's listings and a manager's have in common.
import ./names { Name, ProjectId }
import ./state { State }

pub fn reply(lines: [Text]) -> Text {
  var text = "OK {lines.size}"
  for line in lines { text.add("\n{line}") }
  text
}

// Returns about how long a line is, if its names have this many bytes.
pub fn line_size(name_bytes: Int = 0) -> Int { 100 + name_bytes }

pub fn project_line(saved: State, project: ProjectId) -> Text {
  "project {project} {saved.project_quota(project)}"
}

pub fn department_line(saved: State, department: Name) -> Text {
  "department {department} {saved.department_quota(department)}"
}
