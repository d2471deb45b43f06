// The names and numbers that callers use. Each is checked once, where it's read.
import server/store

// The name of a department, or of a project within one.
pub type Name = Text where is_name(it), "must be 1 to 64 lower-case letters, digits, - or _"

fn is_name(text: Str) -> Bool {
  1 <= text.size <= 64 and text.bytes.all(c => c is 'a'..='z' | '0'..='9' | '-' | '_')
}

// It's written as department/name.
pub data ProjectId { department: Name, name: Name }

pub ProjectId is Ordered
pub ProjectId is store.Row

pub ProjectId is Shown {
  fn text(self) -> Text { "{@department}/{@name}" }
}

pub fn ProjectId.parse(text: Str) -> ProjectId? {
  (department, name) = text.cut('/')
  ProjectId { department: try Name.of(department), name: try Name.of(try name) }
}
