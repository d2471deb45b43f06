// What a department's manager can see and change.
part of state

// The space that an open upload holds. It leaves out the name, which a manager mustn't learn.
pub data Holding { id: UploadId, stored: Int, reserved: Int, expires: Moment }

// A project has one of these while its limit is its manager's, and not the file's.
data Override { file_limit: ByteCount }

// This goes by the limits file, since a project that was removed from it still has a saved quota.
pub fn own_project(listed: Limits, department: Name, name: Name) -> ProjectId {
  project = ProjectId { department, name }
  if not listed.has_project(project) { fail Refusal.no_project(name) }
  project
}

// Returns a page of the department's listed projects, in the order of their names.
pub fn State.list_projects(
  self,
  listed: Limits,
  department: Name,
  after: Name?,
) -> List<ProjectId> {
  claim every project in result {
    project.department == department and listed.has_project(project)
  }

  var page = List<ProjectId>()
  first = ProjectId { department, name: names.first_name }
  cursor = after.map(name => ProjectId { department, name })
  for row in @projects.all().from(first).after(cursor) {
    if row.key().department != department or page.size == page_size { break }
    if listed.has_project(row.key()) { page.push(row.key()) }
  }

  page
}

// Returns what each upload in an upload_page holds.
pub fn State.list_holdings(self, project: ProjectId, after: UploadId?) -> List<Holding> {
  claim every held in result { @has_open(project, held.id) }

  @upload_page(project, after).keys().map(id => @holding(id))
}

fn State.holding(self, id: UploadId) -> Holding {
  claim result.id == id

  upload = @uploads.get(id) else panic("the caller has just found this upload")
  var stored = 0, reserved = 0
  for row in @parts.all().under(id) {
    stored += row.value().stored_bytes()
    reserved += row.value().reserved_bytes()
  }

  Holding { id, stored, reserved, expires: upload.expires }
}

// Gives these projects their manager's limits in place of the file's.
pub fn State.override_limits(
  edit self,
  listed: Limits,
  department: Name,
  wanted: Map<Name, ByteCount>,
) {
  claim succeeds == (old self).can_override(listed, department, wanted)
  claim if succeeds { @has_overridden(department, wanted, old self) }
  claim if succeeds { @differs_only_for_manager(department, old self) }
  claim if (old self).is_balanced() { @is_balanced() }

  for name, limit in wanted {
    invariant every project: ProjectId {
      if project.department == department
          and wanted.has(project.name)
          and not _rest.has(project.name) {
        @limit_of(project) == wanted.get(project.name)
          and @last_number(project) == (old self).last_number(project)
      } else {
        identical(@projects.row(project), (old self).projects.row(project))
          and @has_same_limit(project, old self)
      }
    }

    @override_limit(own_project(listed, department, name), limit)
  }
}

fn State.override_limit(edit self, project: ProjectId, limit: ByteCount) {
  claim if (old self).is_balanced() { @is_balanced() }

  held = @project_quota(project)
  changed = held.with_limit(limit) else fail Refusal.below_use(project, held, limit)
  if not @overrides.has(project) { @overrides.put(project, Override { file_limit: held.limit }) }
  @projects.put(project, changed)
}

// Whether each of these is a listed project, whose stored and reserved bytes fit its new limit.
pub spec fn State.can_override(
  self,
  listed: Limits,
  department: Name,
  wanted: Map<Name, ByteCount>,
) -> Bool {
  every name, limit in wanted {
    project = ProjectId { department, name }
    listed.has_project(project) and @fits_under(project, limit)
  }
}

// Whether these projects have these limits, and the other limits and the uploads are as they were.
pub spec fn State.has_overridden(
  self,
  department: Name,
  wanted: Map<Name, ByteCount>,
  before: State,
) -> Bool {
  identical(@uploads, before.uploads)
    and identical(@parts, before.parts)
    and (every project: ProjectId {
      if project.department == department and wanted.has(project.name) {
        @limit_of(project) == wanted.get(project.name)
      } else {
        @has_same_limit(project, before)
      }
    })
}

spec fn State.fits_under(self, project: ProjectId, limit: ByteCount) -> Bool {
  @projects.row(project) is some(held) and held.stored + held.reserved <= limit
}

// Whether this upload and its parts are gone, and the other uploads and parts are as they were.
pub spec fn State.lacks_just(self, id: UploadId, before: State) -> Bool {
  (every other: UploadId {
    identical(@uploads.row(other), if other == id { none } else { before.uploads.row(other) })
  })
    and (every key: PartKey {
      identical(@parts.row(key), if key.0 == id { none } else { before.parts.row(key) })
    })
}
