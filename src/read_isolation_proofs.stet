// Proves that USAGE and GET don't depend on other projects' rows. Nothing calls this. The three
// listings have claims of their own, since a proof can't compare walks of two tables.
import ./names { ObjectName, PartVersion, ProjectId, UploadId }
import ./requests
import ./state { State }

pub proof fn usage_is_private(one: State, other: State, project: ProjectId) {
  require one.looks_same_to(project, other)

  claim if requests.answer(one, project, :usage) returns reply
      and requests.answer(other, project, :usage) returns other_reply {
    reply == other_reply
  }
}

pub proof fn downloads_are_private(one: State, other: State, project: ProjectId, name: ObjectName) {
  require one.is_consistent() and other.is_consistent() and one.looks_same_to(project, other)

  claim one.lacks_object(project, name) == other.lacks_object(project, name)
  claim if one.own_object(project, name) returns found
      and other.own_object(project, name) returns other_found {
    found == other_found
  }

  claim every id: UploadId {
    every named: PartVersion {
      one.stored_file(project, id, named) == other.stored_file(project, id, named)
    }
  }
}
