// The names and numbers that callers use. Each is checked once, where it's read.
import server/store

// The name of a department, or of a project within one.
pub type Name = Text where is_name(it), "must be 1 to 64 lower-case letters, digits, - or _"

pub const first_name: Name = "-"  // No name sorts before it.

fn is_name(text: Str) -> Bool {
  1 <= text.size <= 64 and text.bytes.all(c => c is 'a'..='z' | '0'..='9' | '-' | '_')
}

// It's written as department/name.
pub data ProjectId { department: Name, name: Name }

pub ProjectId is Ordered
pub ProjectId is store.Row

pub ProjectId is Shown {
  fn text(self) -> Text { "{@department}/{@name}" }
}

pub fn ProjectId.parse(text: Str) -> ProjectId? {
  (department, name) = text.cut('/')
  ProjectId { department: try Name.of(department), name: try Name.of(try name) }
}

// Whom a token belongs to. A manager is written as its department's name.
pub type Caller = project(ProjectId) | manager(department: Name)

pub Caller is Shown {
  fn text(self) -> Text {
    match self {
      :project(project) => "{project}"
      :manager(department) => department
    }
  }
}

pub fn Caller.parse(text: Str) -> Caller? {
  if text.has('/') { :project(try ProjectId.parse(text)) } else { :manager(try Name.of(text)) }
}

// The name of a completed upload. It's never used as a path.
pub type ObjectName = Text where is_object_name(it)

fn is_object_name(text: Str) -> Bool {
  1 <= text.size <= 1024 and text.bytes.all(c => c > ' ' and c != 0x7f)
}

// The server makes these, and never makes the same one twice.
pub type UploadId = Text where it.size == 32

pub const max_part_number = 10_000

pub type PartNumber = Int where 1 <= it <= max_part_number

// An upload numbers its announcements from 1, whichever parts they're for.
pub type Version = Int where it >= 1

// One version of one part. It's written as number:version.
pub data PartVersion { number: PartNumber, version: Version }

pub PartVersion is store.Row

pub PartVersion is Shown {
  fn text(self) -> Text { "{@number}:{@version}" }
}

pub fn PartVersion.parse(text: Str) -> PartVersion? {
  (number, version) = text.cut(':')
  PartVersion {
    number: try PartNumber.of(try number.parse_digits(10)),
    version: try Version.of(try (try version).parse_digits(10)),
  }
}
