// Carries out a manager's requests, and words their replies. Nothing here waits.
import server/saved_state { Tx }
import ./limits { Limits }
import ./names { Name, ProjectId }
import ./protocol { ManagerCommand, ManagerQuery }
import ./refusal { Refusal }
import ./requests
import ./state { State }

pub fn answer(saved: State, listed: Limits, department: Name, query: ManagerQuery) -> Text {
  lines: List<Text> = match query {
    :usage => [requests.department_line(saved, department)]
    :projects(after) => saved.list_projects(listed, department, after)
      .map(project => requests.project_line(saved, project))
    :held(name, after) => saved.list_holdings(own_project(listed, department, name), after)
      .map(held => "{held.id} stored={held.stored} reserved={held.reserved} {held.expires}")
  }

  requests.listing(lines)
}

// Returns about how long the answer to this query may be, without building it.
pub fn answer_size(saved: State, listed: Limits, department: Name, query: ManagerQuery) -> Int {
  line_size = 100  // apart from any name
  match query {
    :usage => line_size
    :projects(after) => saved.list_projects(listed, department, after)
      .sum(project => line_size + department.size + project.name.size)
    :held(_, _) => line_size * state.page_size
  }
}

pub fn run(
  edit draft: State,
  edit tx: Tx,
  listed: Limits,
  department: Name,
  command: ManagerCommand,
) -> Text {
  match command {
    :cancel(name, id) => {
      project = own_project(listed, department, name)
      tx.allow_when_full()
      draft.abort(project, id)
      tx.log_after_commit("upload {id} in {project} was cancelled by its manager")
    }
    :set_limits(wanted) => {
      for name, limit in wanted {
        draft.override_limit(own_project(listed, department, name), limit)
      }
    }
  }

  "OK"
}

// This goes by the limits file, since a project that was removed from it still has a saved quota.
fn own_project(listed: Limits, department: Name, name: Name) -> ProjectId {
  project = ProjectId { department, name }
  if not listed.has_project(project) { fail Refusal.no_project(name) }
  project
}
