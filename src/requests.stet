// Carries out queries and commands, and words their replies. Nothing here waits.
import codec
import server/saved_state { Tx }
import ./names { ProjectId }
import ./protocol { Command, Query }
import ./state { Part, State }

pub fn answer(saved: State, project: ProjectId, query: Query) -> Text {
  lines: List<Text> = match query {
    :usage => [
      "project {project} {saved.project_quota(project)}",
      "department {project.department} {saved.department_quota(project)}",
    ]
    :uploads(after) => saved.list_uploads(project, after)
      .map(((id, upload)) => "{id} {upload.name} {upload.expires}")
    :parts(id) => saved.list_parts(project, id).map(((named, part)) => "{named} {describe(part)}")
  }

  var reply = "OK {lines.size}"
  for line in lines { reply.add("\n{line}") }
  reply
}

fn describe(part: Part) -> Text {
  match part.status {
    :announced | :arriving(_) => "{part.size} reserved"
    :stored(_, sha256) => "{part.size} stored {codec.hex(sha256)}"
  }
}

pub fn run(edit draft: State, edit tx: Tx, project: ProjectId, command: Command) -> Text {
  match command {
    :open(name) => {
      id = tx.new_id()
      draft.open(project, id, name, tx.now)
      "OK {id}"
    }
    :announce(id, number, size) => "OK {draft.announce(project, id, number, size, tx.now)}"
    :drop(id, named) => {
      tx.allow_when_full()
      draft.drop_part(project, id, named)
      "OK"
    }
    :abort(id) => {
      tx.allow_when_full()
      draft.abort(project, id)
      "OK"
    }
  }
}
