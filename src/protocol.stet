// Parses a line into a request. README.md lists the commands.
import ./names { ObjectName, UploadId }

pub type Request = query(Query) | command(Command)

// A query only reads.
pub type Query = usage | uploads(after: UploadId?)

// A command is one change to the saved state.
pub type Command = open(ObjectName) | abort(UploadId)

// Returns none if the line isn't a well-formed request.
pub fn parse(line: [u8]) -> Request? {
  match (try line.utf8()).split(' ').list()[..] {
    ["USAGE"] => :query(:usage)
    ["UPLOADS"] => :query(:uploads(none))
    ["UPLOADS", after] => :query(:uploads(try UploadId.of(after)))
    ["OPEN", name] => :command(:open(try ObjectName.of(name)))
    ["ABORT", id] => :command(:abort(try UploadId.of(id)))
    else => none
  }
}

// Returns the token in a connection's first line.
pub fn parse_login(line: [u8]) -> Str? { (try line.utf8()).strip_prefix("LOGIN ") }
