// Hashes a stream of 64-bit words, so that a claim can say just which words a hash covers.

import xxh { Xxh64 }

pub type WordHash {
  state: Xxh64,
  start: ProofOnly<Xxh64>,
  pub readonly words: ProofOnly<List<u64>>,
}
  claim @start.is_new(0) and @state.is_after_add(@start, bytes_of(@words))

pub fn WordHash.new() -> WordHash {
  claim result.words.is_empty()

  state = Xxh64.new()
  WordHash { state, start: proof_only(state), words: proof_only([]) }
}

pub fn WordHash.add(edit self, word: u64) {
  claim @words == old @words + [word]

  @state.add(word.le_bytes())
  proof xxh.adds_join64(@start, old @state, @state, bytes_of(@words), word.le_bytes())
  @words = proof_only(@words + [word])
}

pub fn WordHash.add_each<T>(edit self, items: [T], word_of: pure fn(T) -> u64) {
  claim @words == old @words + items.map(word_of)

  for item in items { @add(word_of(item)) }
}

pub fn WordHash.digest(self) -> u64 {
  claim result == hash_of(@words)

  @state.digest()
}

// XXH64 of the words, with each one's least significant byte first.
pub spec fn hash_of(words: [u64]) -> u64 {
  opaque

  xxh.xxh64_spec(bytes_of(words), 0)
}

spec fn bytes_of(words: [u64]) -> [u8] {
  last = words.last() else return []
  bytes_of(words[..words.size - 1]) + last.le_bytes()
}
