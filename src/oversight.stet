// What a department's manager can see and change.
part of state

// The space that an open upload holds. It leaves out the name, which a manager mustn't learn.
pub data Holding { id: UploadId, stored: Int, reserved: Int, expires: Moment }

// A project has one of these while its limit is its manager's, and not the file's.
data Override { file_limit: ByteCount }

// Returns a page of the department's listed projects, in the order of their names.
pub fn State.list_projects(
  self,
  listed: Limits,
  department: Name,
  after: Name?,
) -> List<ProjectId> {
  var page = List<ProjectId>()
  first = ProjectId { department, name: names.first_name }
  cursor = after.map(name => ProjectId { department, name })
  for row in @projects.all().from(first).after(cursor) {
    if row.key().department != department or page.size == page_size { break }
    if listed.has_project(row.key()) { page.push(row.key()) }
  }

  page
}

// Returns what each upload in a page of list_uploads holds.
pub fn State.list_holdings(self, project: ProjectId, after: UploadId?) -> List<Holding> {
  ids = @uploads.all_with_key(it => it.project, project).after(after).limit(page_size).keys()
  ids.map(id => @holding(id))
}

fn State.holding(self, id: UploadId) -> Holding {
  upload = @uploads.get(id) else panic("the caller has just found this upload")
  var stored = 0, reserved = 0
  for row in @parts.all().under(id) {
    stored += row.value().stored_bytes()
    reserved += row.value().reserved_bytes()
  }

  Holding { id, stored, reserved, expires: upload.expires }
}

// Gives a project its manager's limit in place of the file's.
pub fn State.override_limit(edit self, project: ProjectId, limit: ByteCount) {
  held = @project_quota(project)
  changed = held.with_limit(limit) else fail Refusal.below_use(project, held, limit)
  if not @overrides.has(project) { @overrides.put(project, Override { file_limit: held.limit }) }
  @projects.put(project, changed)
}

// Makes a change that a manager asked for, as change_for does for a project.
pub inline fn change_for_manager<T: Copy + Owned, E: Copy + Owned>(
  department: Name,
  make_change: fn(edit State, edit Tx, Name) -> T fails E,
) -> T {
  database.change(rules.no_caller(), (draft, tx) => make_change(edit draft, edit tx, department))
}
