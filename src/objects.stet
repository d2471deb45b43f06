// Completed uploads. An object is a list of its parts, which keep their rows and their files. So
// assembling one copies nothing, needs no more space, and is a single change.
part of state

// It keeps the id of the upload that made it.
pub data Object { project: ProjectId, name: ObjectName, size: Int, parts: List<PartVersion> }

data ObjectIndexes { name: store.Index<(ProjectId, ObjectName)> }

ObjectIndexes is store.Indexes<UploadId, Object> {
  fn add_keys(edit self, _id: UploadId, object: Object) {
    @name.add_unique((object.project, object.name))
  }
}

// Makes an object of the chosen versions, in their order, and frees the upload's others. Returns
// the object's size.
pub fn State.complete(edit self, project: ProjectId, id: UploadId, chosen: [PartVersion]) -> Int {
  // A completion that names a missing or replaced part changes nothing.
  claim if any named in chosen { not (old self).has_stored(id, named) } { fails }
  claim if fails { identical(self, old self) }

  // The object is just what was chosen, and none of that is lost.
  claim if succeeds { @objects.row(id) is some(made) and made.parts == chosen }
  claim every named in chosen {
    identical(@parts.row(key_of(id, named)), (old self).parts.row(key_of(id, named)))
  }

  claim if (old self).is_balanced() { @is_balanced() }
  claim if (old self).is_consistent() { @is_consistent() }
  claim if succeeds and (old self).is_consistent() { @differs_only_for(project, old self) }

  upload = @own_upload(project, id)
  size = @check_chosen(id, chosen)
  object = Object { project, name: upload.name, size, parts: copy chosen }
  if @objects.has_conflict(id, object) { fail Refusal.name_taken }

  kept = Set.of(chosen)
  for key in @parts.keys_in(:under(id)) {
    if not kept.has(version_of(key)) { @remove_part(key) }
  }

  @uploads.remove(id)
  @objects.insert(id, object)
  size
}

// Fails unless each version is stored, and is chosen only once. Returns their total size.
fn State.check_chosen(self, id: UploadId, chosen: [PartVersion]) -> Int {
  claim if succeeds {
    every named in chosen { @has_stored(id, named) }
  }

  var size = 0, seen = Set<PartVersion>()
  for named in chosen {
    part = @parts.get(key_of(id, named)) else fail @explain_absence(id, named)
    if not part.is_stored() { fail Refusal.missing_part(named) }
    if not seen.add(named) { fail Refusal.repeated_part(named) }
    size += part.size
  }

  size
}

// Returns the object's size if this same completion has already succeeded, so that a caller who
// missed the reply can ask again.
pub fn State.completed_size(self, project: ProjectId, id: UploadId, chosen: [PartVersion]) -> Int? {
  object = try @objects.get(id)
  if object.project == project and object.parts == chosen { object.size } else { none }
}

fn State.own_object(self, project: ProjectId, name: ObjectName) -> (UploadId, Object) {
  @objects.find(it => it.name, (project, name)) else fail Refusal.no_object
}

// Returns the files that make up an object, in order, each with its size.
pub fn State.object_files(self, project: ProjectId, name: ObjectName) -> List<(FileId, ByteCount)> {
  (id, object) = @own_object(project, name)
  object.parts.map(named => {
    part = @parts.get(key_of(id, named)) else panic("an object keeps its parts")
    :stored(file, _) = part.status else panic("an object's parts are stored")
    (file, part.size)
  })
}

pub fn State.delete(edit self, project: ProjectId, name: ObjectName) {
  (id, _) = @own_object(project, name)
  @remove_parts(id)
  @objects.remove(id)
}

// Returns a page of the project's objects, in the order of their names.
pub fn State.list_objects(self, project: ProjectId, after: ObjectName?) -> List<Object> {
  var walk = @objects.all_by(it => it.name).under(project)
  if after is some(name) { walk = walk.after((project, name)) }
  walk.limit(page_size).values()
}
