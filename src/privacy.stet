// Proves that USAGE and GET don't depend on other projects' rows. Nothing calls this. The three
// listings have claims of their own, since a proof can't compare walks of two tables.
import ./names { ObjectName, ProjectId }
import ./requests
import ./state { State }

pub proof fn usage_is_private(one: State, other: State, project: ProjectId) {
  require one.looks_same_to(project, other)

  claim if requests.answer(one, project, :usage) returns reply
      and requests.answer(other, project, :usage) returns other_reply {
    reply == other_reply
  }
}

pub proof fn downloads_are_private(one: State, other: State, project: ProjectId, name: ObjectName) {
  require one.is_consistent() and other.is_consistent() and one.looks_same_to(project, other)

  claim one.lacks_object(project, name) == other.lacks_object(project, name)
  claim if one.object_files(project, name) returns files
      and other.object_files(project, name) returns other_files {
    files == other_files
  }
}
