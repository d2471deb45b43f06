// The files that hold the parts' bytes. Each is written once, under an id that's never used again.
// Its id is saved in a row before it's created, so a crash can't leave a file that nothing knows
// of.
import io
import ./quota { ByteCount }

// Bytes are moved this many at a time, so the memory that it takes doesn't depend on a part's size.
pub const chunk_size = 128 << 10

pub type FileId = distinct Text

// A file, and what it held when it was stored.
pub data StoredFile { id: FileId, size: ByteCount, sha256: [u8; 32] }

// A file no longer holds the bytes that were stored in it.
pub data Damaged { path: Text }

pub Damaged is Shown {
  fn text(self) -> LogLine { "the file {@path} is damaged" }
}

pub type PartFiles { folder: Path }

pub fn PartFiles.open(data: Path) -> PartFiles {
  folder: Path = "{data}/parts"
  io.make_private_folders(folder)
  PartFiles { folder }
}

fn PartFiles.path(self, id: FileId) -> Path { "{@folder}/{Text(id)}" }

pub fn PartFiles.damage(self, id: FileId) -> Damaged { Damaged { path: "{@path(id)}" } }

// Creates a file before its first wait, and lets `fill` write to it. If this succeeds, the file
// will survive a power failure.
pub fn PartFiles.write<E>(self, id: FileId, fill: fn(io.File) fails E) {
  claim if succeeds { io.File.sync returned _ and io.sync_parent returned _ }

  path = @path(id)
  file = io.create_new(path, none)
  fill(file)
  file.sync()
  file.close()  // The next call opens the folder, and a connection has room for just one file.
  io.sync_parent(path)
}

// Returns whether the file is there, at its stored size. It fails if it can't tell.
pub fn PartFiles.is_in_place(self, file: StoredFile) -> Bool {
  io.stat(@path(file.id)) is some(found) and found.kind is :file and found.size == file.size
}

// The file is open only during the call, so a slow reader can't keep a deleted one on the disk.
pub fn PartFiles.read(self, id: FileId, at: Int, size: Int) -> List<u8> {
  claim if succeeds {
    last io.File.read_exact(_, from, count) returned some(bytes)
      and from == at
      and count == size
      and result == bytes
  }

  file = io.open(@path(id))
  file.read_exact(at, size) else fail @damage(id)
}

// A file that's already gone, or was never created, is skipped.
pub fn PartFiles.remove(self, ids: [FileId]) {
  for id in ids { io.remove(@path(id), durable: false) }
  io.sync(@folder)
}
