// What it means for the uploads, objects and parts to agree. This is only for proofs: State.rules
// has every change keep it true, and a new State starts out that way.
part of state

pub spec fn State.is_consistent(self) -> Bool {
  @parts_have_owners() and @ids_are_used_once() and @objects_are_whole() and @files_are_used_once()
}

// The project that has an open upload or an object with this id.
pub spec fn State.owner_of(self, id: UploadId) -> ProjectId? {
  if @uploads.row(id) is some(upload) { upload.project } else { @objects.row(id)?.project }
}

// No part is left behind, and each is charged to the project whose upload or object it's in.
spec fn State.parts_have_owners(self) -> Bool {
  every key: PartKey {
    if @parts.row(key) is some(part) { @owner_of(key.0) == some(part.project) }
  }
}

spec fn State.ids_are_used_once(self) -> Bool {
  every id: UploadId { @uploads.row(id) is none or @objects.row(id) is none }
}

spec fn State.objects_are_whole(self) -> Bool {
  every id: UploadId {
    if @objects.row(id) is some(object) {
      object.size == @total_size(id, object.parts)
        and (every named in object.parts { @has_stored(id, named) })
    }
  }
}

spec fn State.files_are_used_once(self) -> Bool {
  every key: PartKey {
    every other: PartKey {
      if @parts.row(key)?.file() is some(file) and other != key {
        @parts.row(other)?.file() != file
      }
    }
  }
}

pub proof fn new_state_is_consistent() { claim State {}.is_consistent() }
