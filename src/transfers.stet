// The changes that take an announced version through its transfer, until it's stored.
part of state

// One try at sending a version's bytes.
pub data Transfer { project: ProjectId, upload: UploadId, named: PartVersion, file: FileId }

// This takes over from any earlier try, whose connection may be dead without the server knowing.
pub fn State.begin_transfer(edit self, transfer: Transfer, size: ByteCount, now: Moment) {
  claim if (old self).is_balanced() { @is_balanced() }

  var part = @own_part(transfer.project, transfer.upload, transfer.named)
  if part.is_stored() { fail Refusal.already_stored(transfer.named) }
  if size != part.size { fail Refusal.wrong_size(part.size) }

  part.status = :arriving(transfer.file)
  @parts.put(key_of(transfer.upload, transfer.named), part)
  @renew(transfer.project, transfer.upload, now)
}

// Fails if the transfer has lost its reservation, or another has taken over.
pub fn State.check_transfer(self, transfer: Transfer) {
  part = @own_part(transfer.project, transfer.upload, transfer.named)
  if part.status != :arriving(transfer.file) { fail Refusal.taken_over(transfer.named) }
}

// Turns the reservation into stored bytes, and removes the version that they replace.
pub fn State.finish_transfer(edit self, transfer: Transfer, sha256: [u8; 32], now: Moment) {
  claim if (old self).is_balanced() { @is_balanced() }

  @check_transfer(transfer)
  key = key_of(transfer.upload, transfer.named)
  var part = @own_part(transfer.project, transfer.upload, transfer.named)
  part.status = :stored(transfer.file, sha256)
  @edit_quotas(part.project, held => held.store(part.size))
  @parts.put(key, part)

  for other in @parts.keys_in(:under((transfer.upload, transfer.named.number))) {
    if other != key { @remove_part(other) }
  }

  @renew(transfer.project, transfer.upload, now)
}
