// Carries out a manager's requests, and words their replies. Nothing here waits.
import server/saved_state { Tx }
import ./commands { ManagerCommand }
import ./limits { Limits }
import ./listings { department_line, line_size, project_line }
import ./names { Name, ProjectId }
import ./protocol { ManagerQuery }
import ./state { State }

pub fn answer(saved: State, listed: Limits, department: Name, query: ManagerQuery) -> Text {
  // It looks only at its own department.
  claim before department_line(_, name) { name == department }
  claim before State.list_projects(_, _, name, _) { name == department }
  claim before State.list_holdings(_, project, _) { project.department == department }

  lines: List<Text> = match query {
    :usage => [department_line(saved, department)]
    :projects(after) =>
      saved.list_projects(listed, department, after).map(project => project_line(saved, project))
    :held(name, after) => saved.list_holdings(state.own_project(listed, department, name), after)
      .map(held => "{held.id} stored={held.stored} reserved={held.reserved} {held.expires}")
  }

  listings.reply(lines)
}

// Returns about how long the answer to this query may be, without building it.
pub fn answer_size(saved: State, listed: Limits, department: Name, query: ManagerQuery) -> Int {
  match query {
    :usage => line_size()
    :projects(after) => saved.list_projects(listed, department, after)
      .sum(project => line_size(department.size + project.name.size))
    :held(_, _) => line_size() * state.page_size
  }
}

pub fn run(
  edit draft: State,
  edit tx: Tx,
  listed: Limits,
  department: Name,
  command: ManagerCommand,
) -> Text {
  claim if succeeds and (old draft).is_consistent() {
    draft.differs_only_for_manager(department, old draft)
  }

  // CANCEL frees just the upload that it names, if that's an open one of the project that it names.
  claim if command is :cancel(name, id) {
    project = ProjectId { department, name }
    succeeds == (listed.has_project(project) and (old draft).has_open(project, id))
      and (if succeeds {
        draft.lacks_just(id, old draft) and draft.has_same_limits(old draft)
      })
  }

  // It frees space, so it has to work when the disk is full.
  claim if succeeds and command is :cancel(_, _) { Tx.allow_when_full called }

  claim if command is :set_limits(wanted) {
    succeeds == (old draft).can_override(listed, department, wanted)
      and (if succeeds { draft.has_overridden(department, wanted, old draft) })
  }

  if command.kind().is_allowed_when_full { tx.allow_when_full() }

  match command {
    :cancel(name, id) => {
      project = state.own_project(listed, department, name)
      draft.abort(project, id)
      tx.log_after_commit("upload {id} in {project} was cancelled by its manager")
    }
    :set_limits(wanted) => draft.override_limits(listed, department, wanted)
  }

  "OK"
}
