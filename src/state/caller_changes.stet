// The two ways that a request can change the State. Each is proved to keep to what's its caller's.
part of state

// Makes a change that a project asked for. main.stet claims that requests have no other way to make
// one, so a request that's added later has to keep to its own project too. `make_change` is passed
// the project, since a proof doesn't know which one it has captured.
pub inline fn change_for<T: Copy + Owned, E: Copy + Owned>(
  project: ProjectId,
  make_change: fn(edit State, edit Tx, ProjectId) -> T fails E,
) -> T {
  database.change(rules.no_caller(), (draft, tx) => draft.edit_for(edit tx, project, make_change))
}

inline fn State.edit_for<T, E>(
  edit self,
  edit tx: Tx,
  project: ProjectId,
  make_change: fn(edit State, edit Tx, ProjectId) -> T fails E,
) -> T {
  spec before = self
  outcome = make_change(edit self, edit tx, project)
  proved require if before.is_consistent() { @differs_only_for(project, before) }
  outcome
}

// Makes a change that a manager asked for, as change_for does for a project.
pub inline fn change_for_manager<T: Copy + Owned, E: Copy + Owned>(
  department: Name,
  make_change: fn(edit State, edit Tx, Name) -> T fails E,
) -> T {
  database.change(
    rules.no_caller(),
    (draft, tx) => draft.edit_for_manager(edit tx, department, make_change),
  )
}

inline fn State.edit_for_manager<T, E>(
  edit self,
  edit tx: Tx,
  department: Name,
  make_change: fn(edit State, edit Tx, Name) -> T fails E,
) -> T {
  spec before = self
  outcome = make_change(edit self, edit tx, department)
  proved require if before.is_consistent() { @differs_only_for_manager(department, before) }
  outcome
}
