// Completed uploads. An object is a list of its parts, which keep their rows and their files. So
// assembling one copies nothing, needs no more space, and is a single change.
part of state

// It keeps the id of the upload that made it.
pub data Object { project: ProjectId, name: ObjectName, size: Int, parts: List<PartVersion> }

data ObjectIndexes { name: store.Index<(ProjectId, ObjectName)> }

ObjectIndexes is store.Indexes<UploadId, Object> {
  fn add_keys(edit self, _id: UploadId, object: Object) {
    @name.add_unique((object.project, object.name))
  }
}

type ObjectWalk =
  store.Iter<UploadId, Object, store.InMemory, store.ByIndex<(ProjectId, ObjectName)>>

// Makes an object of the chosen versions, in their order, and frees the upload's others. Returns
// the object's size.
pub fn State.complete(edit self, project: ProjectId, id: UploadId, chosen: [PartVersion]) -> Int {
  // A completion that names a missing or replaced part changes nothing, and a valid one is
  // accepted.
  claim if any named in chosen { not (old self).has_stored(id, named) } { fails }
  claim if fails { identical(self, old self) }
  claim succeeds == (old self).can_complete(project, id, chosen)

  // The object is just what was chosen, and none of that is lost.
  claim if succeeds {
    @has_object(project, id, chosen)
      and @objects.row(id)?.name == (old self).uploads.row(id)?.name
      and @objects.row(id)?.size == result
      and result == (old self).total_size(id, chosen)
  }

  claim every named in chosen {
    identical(@parts.row(key_of(id, named)), (old self).parts.row(key_of(id, named)))
  }

  // The versions that weren't chosen are gone, so they're no longer charged for.
  claim if succeeds { @keeps_only(id, chosen, old self) }

  claim if (old self).is_balanced() { @is_balanced() }
  claim if (old self).is_consistent() { @is_consistent() }
  claim if succeeds and (old self).is_consistent() { @differs_only_for(project, old self) }

  size = @check_completion(project, id, chosen)
  upload = @own_upload(project, id)
  @remove_unchosen(id, chosen)
  @uploads.remove(id)
  @objects.insert(id, Object { project, name: upload.name, size, parts: copy chosen })
  size
}

// Fails as `complete` would, or else returns the size that the object would have.
pub fn State.check_completion(
  self,
  project: ProjectId,
  id: UploadId,
  chosen: [PartVersion],
) -> Int {
  claim succeeds == @can_complete(project, id, chosen)
  claim if succeeds { result == @total_size(id, chosen) }
  claim if not @has_open(project, id) { fails :no_upload }

  upload = @own_upload(project, id)
  size = @check_chosen(id, chosen)
  if @objects.find(it => it.name, (project, upload.name)) is not none { fail Refusal.name_taken }
  size
}

pub spec fn State.can_complete(
  self,
  project: ProjectId,
  id: UploadId,
  chosen: [PartVersion],
) -> Bool {
  upload = @uploads.row(id) else return false
  upload.project == project
    and (every named in chosen { @has_stored(id, named) })
    and chosen.all_distinct(named => named)
    and @lacks_object(project, upload.name)
}

pub spec fn State.lacks_object(self, project: ProjectId, name: ObjectName) -> Bool {
  every id: UploadId {
    if @objects.row(id) is some(object) { object.project != project or object.name != name }
  }
}

pub spec fn State.has_object(
  self,
  project: ProjectId,
  id: UploadId,
  chosen: [PartVersion],
) -> Bool {
  @objects.row(id) is some(object) and object.project == project and object.parts == chosen
}

pub spec fn State.object_name(self, id: UploadId) -> ObjectName? { @objects.row(id)?.name }

pub spec fn State.total_size(self, id: UploadId, chosen: [PartVersion]) -> Int {
  chosen.sum(named => @parts.row((id, named.number, named.version))?.size else 0)
}

// Whether the parts are as they were, apart from this upload's unchosen versions.
spec fn State.keeps_only(self, id: UploadId, chosen: [PartVersion], before: State) -> Bool {
  every key: PartKey {
    is_unchosen = key.0 == id and not chosen.has(version_of(key))
    identical(@parts.row(key), if is_unchosen { none } else { before.parts.row(key) })
  }
}

fn State.remove_unchosen(edit self, id: UploadId, chosen: [PartVersion]) {
  claim @keeps_only(id, chosen, old self)
  claim if (old self).is_balanced() { @is_balanced() }
  claim @has_same_limits(old self)

  kept = Set.of(chosen)
  keys = @parts.keys_in(:under(id))
  for done, key in keys {
    invariant every i in 0..done {
      chosen.has(version_of(keys[i])) or @parts.row(keys[i]) is none
    }

    invariant every other: PartKey {
      identical(@parts.row(other), (old self).parts.row(other))
        or (other.0 == id and not chosen.has(version_of(other)) and @parts.row(other) is none)
    }

    if not kept.has(version_of(key)) { @remove_part(key) }
  }
}

// Fails unless each version is stored, and is chosen only once. Returns their total size.
fn State.check_chosen(self, id: UploadId, chosen: [PartVersion]) -> Int {
  claim succeeds
    == ((every named in chosen { @has_stored(id, named) }) and chosen.all_distinct(named => named))
  claim if succeeds { result == @total_size(id, chosen) }

  var size = 0, seen = Set<PartVersion>()
  for done, named in chosen {
    invariant size == @total_size(id, chosen[..done])
    invariant every other: PartVersion { seen.has(other) == chosen[..done].has(other) }
    invariant chosen[..done].all_distinct(each => each)

    part = @parts.get(key_of(id, named)) else fail @explain_absence(id, named)
    if not part.is_stored() { fail Refusal.missing_part(named) }
    if not seen.add(named) { fail Refusal.repeated_part(named) }
    size += part.size
  }

  size
}

// Returns the object's size if this same completion has already succeeded, so that a caller who
// missed the reply can ask again.
pub fn State.completed_size(self, project: ProjectId, id: UploadId, chosen: [PartVersion]) -> Int? {
  claim (result is not none) == @has_object(project, id, chosen)
  claim if @is_consistent() and result is some(size) { size == @total_size(id, chosen) }

  object = try @objects.get(id)
  if object.project == project and object.parts == chosen { object.size } else { none }
}

pub fn State.own_object(self, project: ProjectId, name: ObjectName) -> (UploadId, Object) {
  claim if @lacks_object(project, name) { fails :no_object } else { succeeds }
  claim every id: UploadId {
    if @objects.row(id) is some(object) and object.project == project and object.name == name {
      succeeds and result == (id, object)
    }
  }

  @objects.find(it => it.name, (project, name)) else fail Refusal.no_object
}

// Returns the file of one of the project's stored versions.
pub fn State.stored_file(
  self,
  project: ProjectId,
  id: UploadId,
  named: PartVersion,
) -> StoredFile? {
  spec row = @parts.row((id, named.number, named.version))

  claim (result is not none) == (@has_stored(id, named) and row?.project == project)
  claim if result is some(file) {
    row is some(part) and part.status == :stored(file.id, file.sha256) and file.size == part.size
  }

  part = try @parts.get(key_of(id, named))
  :stored(file, sha256) = part.status else return none
  if part.project == project { StoredFile { id: file, size: part.size, sha256 } } else { none }
}

pub fn State.delete(edit self, project: ProjectId, name: ObjectName) {
  (id, _) = @own_object(project, name)
  @remove_parts(id)
  @objects.remove(id)
}

// Walks through a page of the project's objects, in the order of their names.
inline fn State.object_page(self, project: ProjectId, after: ObjectName?) -> ObjectWalk {
  cursor = after.map(name => (project, name))
  @objects.all_by(it => it.name).under(project).after(cursor).limit(page_size)
}

pub fn State.list_objects(self, project: ProjectId, after: ObjectName?) -> List<Object> {
  claim every listed in result { listed.project == project }

  @object_page(project, after).values()
}

// Returns the size of each name in that page.
pub fn State.measure_objects(self, project: ProjectId, after: ObjectName?) -> List<Int> {
  @object_page(project, after).map(row => row.value().name.size)
}
