// The requests that are each one change to the saved state, and how each has to be made.
import ./names { Name, ObjectName, PartNumber, PartVersion, UploadId }
import ./quota { ByteCount }

pub type Command =
  | open(ObjectName)
  | announce(id: UploadId, number: PartNumber, size: ByteCount)
  | drop(UploadId, PartVersion)
  | complete(id: UploadId, chosen: List<PartVersion>)
  | abort(UploadId)
  | delete(ObjectName)

pub type ManagerCommand =
  | cancel(project: Name, id: UploadId)
  | set_limits(Map<Name, ByteCount>)  // in the order that they were named

// What a command does to the saved data decides two things.
//
// One that frees space is handed over to main's own tasks, since its connection could be stopped
// for lack of memory. Any other stays in its connection, where a panic can't end the server.
//
// Only one that adds nothing may insist on being saved when the disk or memory is full. COMPLETE
// frees the versions that it doesn't name, but also adds an object, so the store may refuse it.
pub table Kind       | is_handed_over: Bool | is_allowed_when_full: Bool {
  adding             | false                | false
  freeing            | true                 | true
  adding_and_freeing | true                 | false
}

pub fn Command.kind(self) -> Kind {
  match self {
    :open(_) | :announce(_, _, _) => :adding
    :drop(_, _) | :abort(_) | :delete(_) => :freeing
    :complete(_, _) => :adding_and_freeing
  }
}

pub fn ManagerCommand.kind(self) -> Kind {
  match self {
    :set_limits(_) => :adding
    :cancel(_, _) => :freeing
  }
}
