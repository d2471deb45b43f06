// Works out which bytes a GET asks for, in its object and in each piece of that.
import ./quota { ByteCount }
import ./refusal { Refusal }

// What a GET asks for. Without a length, it runs to the object's end.
pub data Range { offset: ByteCount = 0, length: ByteCount? = none }

// The bytes at `from` and after it, up to but not including `to`.
pub data Span { from: Int, to: Int } where 0 <= from <= to

pub fn Span.size(self) -> Int { @to - @from }
pub fn Span.is_empty(self) -> Bool { @from == @to }

// Returns the bytes that this range takes from an object of this size.
pub fn Range.in_object(self, size: Int) -> Span {
  if @offset > size { fail Refusal.bad_range(size) }
  length = @length else return Span { from: @offset, to: size }
  Span { from: @offset, to: min(@offset + length, size) }
}

// Returns this span's share of the `size` bytes at `start`, counting from the first of those.
pub fn Span.in_piece(self, start: Int, size: Int) -> Span {
  require start >= 0 and size >= 0

  Span { from: (@from - start).clamp(0, size), to: (@to - start).clamp(0, size) }
}
