// Carries out queries and commands, and words their replies. Nothing here waits.
import server/saved_state { Tx }
import ./names { ProjectId }
import ./protocol { Command, Query }
import ./state { State }

pub fn answer(saved: State, project: ProjectId, query: Query) -> Text {
  lines: List<Text> = match query {
    :usage => [
      "project {project} {saved.project_quota(project)}",
      "department {project.department} {saved.department_quota(project)}",
    ]
    :uploads(after) => saved.list_uploads(project, after)
      .map(((id, upload)) => "{id} {upload.name} {upload.expires}")
  }

  var reply = "OK {lines.size}"
  for line in lines { reply.add("\n{line}") }
  reply
}

pub fn run(edit draft: State, edit tx: Tx, project: ProjectId, command: Command) -> Text {
  match command {
    :open(name) => {
      id = tx.new_id()
      draft.open(project, id, name, tx.now)
      "OK {id}"
    }
    :abort(id) => {
      tx.allow_when_full()
      draft.abort(project, id)
      "OK"
    }
  }
}
