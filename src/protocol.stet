// Parses a line into a request. README.md lists the commands.

pub type Request = usage

// Returns none if the line isn't a well-formed request.
pub fn parse(line: [u8]) -> Request? {
  match (try line.utf8()).split(' ').list()[..] {
    ["USAGE"] => :usage
    else => none
  }
}

// Returns the token in a connection's first line.
pub fn parse_login(line: [u8]) -> Str? { (try line.utf8()).strip_prefix("LOGIN ") }
