// The parts of an upload. Each row is one version of a part, and is what space is charged for.
// A part has at most two: the one that's stored, and a later one that's still to arrive.
part of state

type PartKey = (UploadId, PartNumber, Version)

pub type Status = announced | arriving(file: FileId) | stored(file: FileId, sha256: [u8; 32])

pub data Part { project: ProjectId, size: ByteCount, status: Status = :announced }

data PartIndexes { project: store.Index<ProjectId>, file: store.Index<Text> }

PartIndexes is store.Indexes<PartKey, Part> {
  fn add_keys(edit self, _key: PartKey, part: Part) {
    @project.add(part.project)

    // No two versions share a file, so freeing one can't remove another's bytes.
    if part.file() is some(file) { @file.add_unique(Text(file)) }
  }
}

fn Part.file(self) -> FileId? {
  match @status {
    :announced => none
    :arriving(file) | :stored(file, _) => file
  }
}

fn Part.is_stored(self) -> Bool { @status is :stored(_, _) }

fn Part.stored_bytes(self) -> ByteCount {
  if @is_stored() { @size } else { 0 }
}

fn Part.reserved_bytes(self) -> ByteCount {
  if @is_stored() { 0 } else { @size }
}

// Reserves space for a new version of a part. That takes the place of any earlier reservation for
// the part, so an announcement is safe to repeat. A stored version stays until the new one arrives.
pub fn State.announce(
  edit self,
  project: ProjectId,
  id: UploadId,
  number: PartNumber,
  size: ByteCount,
  now: Moment,
) -> PartVersion {
  // It's only refused for a reason that's true, so a part that fits isn't refused for space.
  claim if (old self).is_consistent() and fails refusal {
    (old self).justifies_refusal(refusal, project, id, number, size)
  }

  // Otherwise the part fitted, and the version that's returned holds that much space.
  claim if (old self).is_consistent() and succeeds {
    replaced = (old self).reserved_for(id, number)
    has_room((old self).projects.row(project), size - replaced)
      and has_room((old self).departments.row(project.department), size - replaced)
  }

  claim if succeeds {
    result.number == number and @parts.row(key_of(id, result)) == some(Part { project, size })
  }

  // Making room for a new version never costs anyone bytes that are stored.
  claim every key: PartKey {
    if (old self).parts.row(key) is some(part) and part.status is :stored(_, _) {
      identical(@parts.row(key), some(part))
    }
  }

  claim if (old self).is_balanced() { @is_balanced() }
  claim if succeeds and (old self).is_consistent() { @is_consistent() }
  claim if succeeds and (old self).is_consistent() { @differs_only_for(project, old self) }

  var upload = @own_upload(project, id)
  @cancel_reservation(project, id, number)
  if @parts.count_by(it => it.project, project) >= @policy.max_parts {
    fail Refusal.too_many_parts(@policy.max_parts)
  }

  @reserve(project, size)
  version = upload.next_version
  @parts.insert((id, number, version), Part { project, size })

  upload.next_version += 1
  upload.expires = now + @policy.expire_after()
  @uploads.put(id, upload)
  PartVersion { number, version }
}

// Removes the version of this part that's still to arrive, if there is one.
fn State.cancel_reservation(edit self, project: ProjectId, id: UploadId, number: PartNumber) {
  spec is_own = (old self).is_consistent() and (old self).has_open(project, id)

  claim every key: PartKey {
    earlier = (old self).parts.row(key)
    is_canceled = key.0 == id and key.1 == number and earlier?.status is not some(:stored(_, _))
    identical(@parts.row(key), if is_canceled { none } else { earlier })
  }

  claim if is_own {
    @has_released(old self, project, (old self).reserved_for(id, number))
  }

  claim @part_count(project) <= (old self).part_count(project)
  claim if (old self).is_balanced() { @is_balanced() }
  claim @has_same_limits(old self)

  keys = @parts.keys_in(:under((id, number)))
  for done, key in keys {
    invariant every i in 0..done {
      @parts.row(keys[i]) is none or @parts.row(keys[i])?.status is some(:stored(_, _))
    }

    invariant every i in done..keys.size {
      identical(@parts.row(keys[i]), (old self).parts.row(keys[i]))
    }

    invariant every other: PartKey {
      identical(@parts.row(other), (old self).parts.row(other))
        or (other.0 == id
          and other.1 == number
          and @parts.row(other) is none
          and (old self).parts.row(other)?.status is not some(:stored(_, _)))
    }

    invariant if is_own {
      @has_released(old self, project, keys[..done].sum(each => (old self).reserved_at(each)))
    }

    if @parts.get(key) is some(part) and not part.is_stored() { @remove_part(key) }
  }
}

// Gives up one version, whether or not it has arrived.
pub fn State.drop_part(edit self, project: ProjectId, id: UploadId, named: PartVersion) {
  _ = @own_part(project, id, named)
  @remove_part(key_of(id, named))
}

// Returns an open upload's versions, in the order of their parts' numbers.
pub fn State.list_parts(self, project: ProjectId, id: UploadId) -> List<(PartVersion, Part)> {
  claim if succeeds {
    keys = @parts.keys_in(:under(id))
    result.size == keys.size
      and (every i, key in keys {
        result[i].0 == version_of(key) and @parts.row(key) == some(result[i].1)
      })
  }

  claim if @has_open(project, id) { succeeds } else { fails :no_upload }
  claim if succeeds and @is_consistent() {
    every listed in result { listed.1.project == project }
  }

  _ = @own_upload(project, id)
  @parts.keys_in(:under(id))
    .map(key => (version_of(key), @parts.get(key) else panic("this key was just found")))
}

pub fn State.count_versions(self, project: ProjectId, id: UploadId) -> Int {
  _ = @own_upload(project, id)
  @parts.count_under(id)
}

pub spec fn State.has_stored(self, id: UploadId, named: PartVersion) -> Bool {
  @parts.row((id, named.number, named.version)) is some(part) and part.status is :stored(_, _)
}

fn State.own_part(self, project: ProjectId, id: UploadId, named: PartVersion) -> Part {
  _ = @own_upload(project, id)
  @parts.get(key_of(id, named)) else fail @explain_absence(id, named)
}

fn State.explain_absence(self, id: UploadId, named: PartVersion) -> Refusal {
  held = @parts.keys_in(:under((id, named.number))).map(key => version_of(key))
  later = held.first_where(other => other.version > named.version) else return :missing_part(named)
  :replaced_part(named, later)
}

fn State.remove_parts(edit self, id: UploadId) {
  claim every key: PartKey {
    identical(@parts.row(key), if key.0 == id { none } else { (old self).parts.row(key) })
  }

  claim if (old self).is_balanced() { @is_balanced() }
  claim @has_same_limits(old self)

  keys = @parts.keys_in(:under(id))
  for done, key in keys {
    invariant every i in 0..done { @parts.row(keys[i]) is none }
    invariant every other: PartKey {
      identical(@parts.row(other), (old self).parts.row(other))
        or (other.0 == id and @parts.row(other) is none)
    }

    @remove_part(key)
  }
}

fn State.remove_part(edit self, key: PartKey) {
  claim @parts.row(key) is none and @parts.differs_only_at(old @parts, key)
  claim if (old self).parts.row(key) is some(part) and part.status is not :stored(_, _) {
    @has_released(old self, part.project, part.size)
  }

  claim if (old self).is_balanced() { @is_balanced() }
  claim @has_same_limits(old self)

  part = @parts.get(key) else panic("the caller has just found this part")
  @parts.remove(key)
  @release(part)
}

fn key_of(id: UploadId, named: PartVersion) -> PartKey { (id, named.number, named.version) }
fn version_of(key: PartKey) -> PartVersion { PartVersion { number: key.1, version: key.2 } }
