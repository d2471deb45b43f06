const id = "0123456789abcdef0123456789abcdef"

test "the ends of each range are accepted" {
  for line in [
    "ANNOUNCE {id} 1 0",
    "ANNOUNCE {id} 10000 1152921504606846976",
    "DROP {id} 10000:9223372036854775807",
    "OPEN {"n".repeat(1024)}",
    "OPEN ../naïve",
    "GET g 0 0",
    "GET g 1152921504606846976 1152921504606846976",
  ] {
    expect parse(line) is not none
  }
}

test "a malformed request isn't parsed" {
  for line in [
    "",
    "usage",
    "USAGE ",
    "OPEN ",
    "OPEN a b",
    "OPEN a\rb",
    "OPEN {"n".repeat(1025)}",
    "PARTS short",
    "ANNOUNCE {id} 0 1",
    "ANNOUNCE {id} 10001 1",
    "ANNOUNCE {id} 1 -1",
    "ANNOUNCE {id} 1 1152921504606846977",
    "ANNOUNCE {id} 1 99999999999999999999",
    "SEND {id} 1 1",
    "SEND {id} 1:0 1",
    "COMPLETE {id}",
    "COMPLETE {id} 1:1 2:",
    "GET",
    "GET g ",
    "GET g 1 ",
    "GET g +1",
    "GET g 0 -1",
    "GET g 1152921504606846977",
  ] {
    expect parse(line) is none
  }
}

test "a completion's versions keep their order" (first: PartVersion, rest: List<PartVersion>) {
  chosen = [first] + rest
  words = chosen.map(named => "{named}").join(" ")
  expect parse("COMPLETE {id} {words}") == some(:command(:complete(id, chosen)))
}

test "SETLIMITS takes up to 1,000 projects, and limits up to 2^60" {
  pairs = List.filled_by(1000, i => "p{i} {i}").join(" ")
  expect parse_for_manager("SETLIMITS {pairs}") is not none
  expect parse_for_manager("SETLIMITS {pairs} more 1") is none
  expect parse_for_manager("SETLIMITS a 1152921504606846976") is not none
  expect parse_for_manager("SETLIMITS a 1152921504606846977") is none
}
