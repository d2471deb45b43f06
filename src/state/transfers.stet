// The changes that take an announced version through its transfer, until it's stored.
part of state

// One try at sending a version's bytes.
pub data Transfer { upload: UploadId, named: PartVersion, file: FileId }

// This takes over from any earlier try, whose connection may be dead without the server knowing.
pub fn State.begin_transfer(
  edit self,
  project: ProjectId,
  transfer: Transfer,
  size: ByteCount,
  now: Moment,
) {
  claim if not (old self).has_open(project, transfer.upload) { fails :no_upload }
  claim if (old self).is_balanced() { @is_balanced() }
  claim if succeeds and (old self).is_consistent() { @is_consistent() }
  claim if succeeds and (old self).is_consistent() { @differs_only_for(project, old self) }

  var part = @own_part(project, transfer.upload, transfer.named)
  if part.is_stored() { fail Refusal.already_stored(transfer.named) }
  if size != part.size { fail Refusal.wrong_size(part.size) }

  if @parts.find(it => it.file, Text(transfer.file)) is not none { panic("a file's id is new") }
  part.status = :arriving(transfer.file)
  @parts.put(key_of(transfer.upload, transfer.named), part)
  @renew(project, transfer.upload, now)
}

// Fails if the transfer has lost its reservation, or another has taken over.
pub fn State.check_transfer(self, project: ProjectId, transfer: Transfer) {
  _ = @own_part(project, transfer.upload, transfer.named)
  if not @is_arriving(transfer) { fail Refusal.taken_over(transfer.named) }
}

pub fn State.is_arriving(self, transfer: Transfer) -> Bool {
  @parts.get(key_of(transfer.upload, transfer.named))?.status == some(:arriving(transfer.file))
}

// Turns the reservation into stored bytes, and removes the version that they replace.
pub fn State.finish_transfer(
  edit self,
  project: ProjectId,
  transfer: Transfer,
  sha256: [u8; 32],
  now: Moment,
) {
  // Afterward this is the part's only stored version, so a completion can't name a replaced one.
  claim if succeeds {
    every version: Version {
      @has_stored(transfer.upload, PartVersion { number: transfer.named.number, version })
        == (version == transfer.named.version)
    }
  }

  // No other part is touched.
  claim every key: PartKey {
    (key.0 == transfer.upload and key.1 == transfer.named.number)
      or identical(@parts.row(key), (old self).parts.row(key))
  }

  // It keeps the size that was announced, and the file of the try that has just finished.
  claim if succeeds {
    key = key_of(transfer.upload, transfer.named)
    (old self).parts.row(key) is some(part)
      and part.status == :arriving(transfer.file)
      and @parts.row(key) == some(Part { ..part, status: :stored(transfer.file, sha256) })
  }

  claim if not (old self).has_open(project, transfer.upload) { fails :no_upload }
  claim if (old self).is_balanced() { @is_balanced() }
  claim if succeeds and (old self).is_consistent() { @is_consistent() }
  claim if succeeds and (old self).is_consistent() { @differs_only_for(project, old self) }

  @check_transfer(project, transfer)
  key = key_of(transfer.upload, transfer.named)
  var part = @own_part(project, transfer.upload, transfer.named)
  part.status = :stored(transfer.file, sha256)
  @edit_quotas(part.project, held => held.store(part.size))
  @parts.put(key, part)
  @remove_other_versions(key)
  @renew(project, transfer.upload, now)
}

fn State.remove_other_versions(edit self, kept: PartKey) {
  claim every key: PartKey {
    is_removed = key.0 == kept.0 and key.1 == kept.1 and key.2 != kept.2
    identical(@parts.row(key), if is_removed { none } else { (old self).parts.row(key) })
  }

  claim if (old self).is_balanced() { @is_balanced() }
  claim @has_same_limits(old self)

  keys = @parts.keys_in(:under((kept.0, kept.1)))
  for done, key in keys {
    invariant every i in 0..done { keys[i] == kept or @parts.row(keys[i]) is none }
    invariant every other: PartKey {
      identical(@parts.row(other), (old self).parts.row(other))
        or (other.0 == kept.0 and other.1 == kept.1 and other != kept and @parts.row(other) is none)
    }

    if key != kept { @remove_part(key) }
  }
}
