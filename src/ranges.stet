// Works out which bytes a GET asks for, in its object and in each piece of that.
import ./quota { ByteCount }
import ./refusal { Refusal }

// What a GET asks for. Without a length, it runs to the object's end.
pub data Range { offset: ByteCount = 0, length: ByteCount? = none }

// The bytes at `from` and after it, up to but not including `to`.
pub data Span { from: Int, to: Int } where 0 <= from <= to

pub fn Span.size(self) -> Int { @to - @from }
pub fn Span.is_empty(self) -> Bool { @from == @to }

spec fn Span.has(self, at: Int) -> Bool { @from <= at < @to }

// Whether this is just those of the `size` bytes at `start` that are in the whole span.
pub spec fn Span.is_share_of(self, whole: Span, start: Int, size: Int) -> Bool {
  every at: Int { @has(at) == (0 <= at < size and whole.has(start + at)) }
}

// Returns the bytes that this range takes from an object of this size.
pub fn Range.in_object(self, size: Int) -> Span {
  claim if @offset > size { fails :bad_range(size) } else { succeeds }
  claim if succeeds {
    every at: Int {
      result.has(at)
        == (@offset <= at < size and (@length is not some(length) or at < @offset + length))
    }
  }

  if @offset > size { fail Refusal.bad_range(size) }
  length = @length else return Span { from: @offset, to: size }
  Span { from: @offset, to: min(@offset + length, size) }
}

// Returns this span's share of the `size` bytes at `start`, counting from the first of those.
pub fn Span.in_piece(self, start: Int, size: Int) -> Span {
  require start >= 0 and size >= 0

  claim result.is_share_of(self, start, size)

  Span { from: (@from - start).clamp(0, size), to: (@to - start).clamp(0, size) }
}

// A range and the one that follows it give the same bytes as one range that covers both. So any
// number of them that cover an object add up to its whole download. Nothing calls this.
pub proof fn ranges_add_up(object: [u8], first: Range, second: Range, both: Range) {
  require first.length is some(length) and second.offset == first.offset + length
  require second.offset <= object.size and both.offset == first.offset
  require match second.length {
    some(length) => both.length is some(total) and both.offset + total == second.offset + length
    none => both.length is none
  }

  claim first.in_object(object.size) returns a
    and second.in_object(object.size) returns b
    and both.in_object(object.size) returns joined
    and object[a.from..a.to] + object[b.from..b.to] == object[joined.from..joined.to]
}
