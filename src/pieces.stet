// Once its slices have all arrived, a file is checked against a fresh reading of it. That goes a
// piece at a time, so that no answer takes the server long, however large the file is.
import sha256

pub const piece_size = 1 << 20

pub type Hash = [u8; 32]

// The last piece is always short, and may be empty.
pub fn count(file_size: Size) -> Size { file_size / piece_size + 1 }

// Piece n is the 1,048,576 bytes from offset 1,048,576 × n, or the rest of the file.
pub spec fn is_hash_of(file: [u8], piece: Int, hash: Hash) -> Bool {
  from = 1_048_576 * piece
  0 <= from <= file.size
    and hash[..] == sha256.sha256_of(file[from..min(from + 1_048_576, file.size)])
}

pub spec fn are_hashes_of(file: [u8], hashes: [Hash]) -> Bool {
  hashes.size == file.size / 1_048_576 + 1
    and every piece, hash in hashes { is_hash_of(file, piece, hash) }
}

// Hashes a file's pieces as its bytes arrive.
pub type Hasher { done: List<Hash>, rest: List<u8>, pub readonly input: ProofOnly<List<u8>> }
  claim @done.size == @input.size / piece_size and @rest == @input[piece_size * @done.size..]
  claim every piece, hash in @done { is_hash_of(@input, piece, hash) }

pub fn Hasher.new() -> Hasher { Hasher { done: [], rest: [], input: proof_only([]) } }

pub fn Hasher.add(edit self, bytes: [u8]) {
  claim @input == old @input + bytes

  @input = proof_only(@input + bytes)
  @rest.extend(bytes)
  while @rest.size >= piece_size {
    @done.push(sha256.sha256(@rest[..piece_size]))
    @rest.remove_range(0, piece_size)
  }
}

pub fn Hasher.hashes(self) -> List<Hash> {
  claim are_hashes_of(@input, result)

  @done + [sha256.sha256(@rest)]
}
