// Tells whether a file's chunks, as they're read, make up the contents that were stored.
import sha256 { Sha256 }

// The library defines a hash for anything under 2^60 bytes.
pub type Checksum { hash: Sha256, pub readonly input: ProofOnly<List<u8>> }
  claim if @input.size < 1 << 60 { @hash.has_input(@input) }

pub fn Checksum.new() -> Checksum {
  claim result.input.is_empty()

  Checksum { hash: Sha256(), input: proof_only([]) }
}

pub fn Checksum.add(edit self, chunk: [u8]) {
  claim @input == old @input + chunk

  @hash.add(chunk)
  @input = proof_only(@input + chunk)
}

pub fn Checksum.matches(self, expected: [u8; 32]) -> Bool {
  claim if @input.size < 1 << 60 { result == (sha256.sha256_of(@input) == expected) }

  @hash.digest() == expected
}
