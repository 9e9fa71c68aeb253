// Dither noise that depends only on the seed, the track and a sample's position in it. It has no
// running state, so any lane, block or core can work out any sample's noise.
//
// Users rely on a seed to repeat its noise, so no constant here may change.
import ./model
import ./pcm { Depth }

// A track's samples are numbered in pages, each with its own key. That lets the hash of one sample
// work in 32 bits, however long the track is.
pub const page_size = 1 << 14

// One track's noise.
pub data Stream { seed: u64, track_number: Size }

pub type PageKey { start: u32, salt: u32 }

// One step of SplitMix64.
fn mix(state: u64) -> u64 {
  var n = state +% 0x9e37_79b9_7f4a_7c15
  n = (n ^ (n >> 30)) *% 0xbf58_476d_1ce4_e5b9
  n = (n ^ (n >> 27)) *% 0x94d0_49bb_1331_11eb
  n ^ (n >> 31)
}

pub fn Stream.key(self, page: Size) -> PageKey {
  bits = mix(mix(mix(@seed) ^ u64(@track_number)) ^ u64(page))
  PageKey { start: u32.wrap(bits), salt: u32(bits >> 32) }
}

// The steps of a sample's hash. Without the salt, every page would be a stretch of one sequence,
// and two of them could overlap.
inline fn PageKey.counter(self, offset: u32) -> u32 { @start +% offset *% 0x9e37_79b9 }
inline fn first_round(n: u32) -> u32 { (n ^ (n >> 16)) *% 0x21f0_aaad }
inline fn second_round(n: u32, salt: u32) -> u32 { ((n ^ (n >> 15)) +% salt) *% 0x735a_2d97 }
inline fn last_round(n: u32) -> u32 { n ^ (n >> 15) }

// Returns 32 random bits for the sample at `offset` in the page.
pub inline fn PageKey.hash(self, offset: u32) -> u32 {
  last_round(second_round(first_round(@counter(offset)), @salt))
}

pub spec fn Stream.draws(self, position: Int) -> u32 { model.draws(@seed, @track_number, position) }

pub proof fn hash_is_models(stream: Stream, position: Int) {
  require 0 <= position < 1 << 60
  claim stream.key(position / page_size).hash(u32(position % page_size)) == stream.draws(position)
}

// Returns the hashes of `n` samples in a row. Each step is taken for all of them before the next,
// so that the processor has other vectors to work on while it waits for a product.
pub inline fn PageKey.hashes<n>(self, first_offset: u32) -> [u32; n] {
  claim every k in 0..n { result[k] == @hash(first_offset +% u32.wrap(k)) }

  first = PageKey { start: @counter(first_offset), salt: @salt }
  var hashes = [u32(0); n]
  for k in 0..n { hashes[k] = first_round(first.counter(u32(k))) }
  for k in 0..n { hashes[k] = second_round(hashes[k], @salt) }
  for k in 0..n { hashes[k] = last_round(hashes[k]) }
  hashes
}

// Turns a hash into noise, as a word. The difference of two even draws of up to a step has a
// triangular distribution, which makes the error's mean and power independent of the music.
pub inline fn triangular(hash: u32, depth: Depth) -> i32 {
  claim -pcm.step(depth) < result < pcm.step(depth)
  claim result == model.noise(hash, depth)

  i32((hash & 0xffff_0000) >> depth) - i32((hash <<% 16) >> depth)
}
