// Says which tables are worth probing for a key, eight tables at a time.
//
// Most probes would miss, and a miss in a hash table often costs a mispredicted branch. So each key
// of each table sets one bit of a shared array, as in a Bloom filter. A clear bit rules the table
// out, and a set one only means that it may have the key.

import cpu/simd
import ./packing { Pattern }

// Rules that keep to the NCM's own levels use at most 40 masks, and so take one call of `sift`.
pub const block_size = 40

const lanes = 8
const bits_per_key = 64

pub type Filter { blocks: List<Block>, words: List<u32>, shift: Shift }
  where words.size == 1 << (27 - shift)

// Turns a 32-bit hash into the position of a bit.
type Shift = Int where 0 <= it <= 27

// The bits that each of a run of tables ignores, in halves to suit 32-bit lanes. `used` has a bit
// for each place that holds a table.
type Block {
  high: [u32; block_size] = [0; block_size],
  low: [u32; block_size] = [0; block_size],
  used: u64 = 0,
}

pub fn Filter.new(table_masks: [u64], patterns: [Pattern]) -> Filter {
  // It has at least one word, and no more bits than a hash can tell apart.
  shift = 32 - (patterns.size * bits_per_key).bit_width().clamp(5, 32)
  var words = List.filled(1 << (27 - shift), u32(0))
  for pattern in patterns {
    // Filling the ignored bits with ones keeps the prefix 84 apart from another table's 8400.
    filled = pattern.key | ~pattern.mask
    at = hash(u32(filled >> 32), u32.wrap(filled)) >> shift
    words[at >> 5] |= u32(1) << (at & 31)
  }

  Filter { blocks: table_masks.chunks(block_size).map(run => block_of(run)), words, shift }
}

fn block_of(table_masks: [u64]) -> Block {
  var block = Block {}
  for at, mask in table_masks {
    block.high[at] = u32(~mask >> 32)
    block.low[at] = u32.wrap(~mask)
    block.used |= u64(1) << at
  }

  block
}

// The keys of a table of prefixes all have the same low bits, and one product mixes those badly.
inline fn hash(high: u32, low: u32) -> u32 {
  mixed = (high *% 0x85eb_ca6b) +% (low *% 0xc2b2_ae35)
  (mixed ^ (mixed >> 16)) *% 0x9e37_79b1
}

// Returns a word whose bit k is set if table `number * block_size + k` may have the key.
pub simd fn Filter.sift(self, number: Size, key: u64) -> u64 {
  simd.enable_gathers()
  block = @blocks[number]
  high = u32(key >> 32)
  low = u32.wrap(key)
  var hits: u64 = 0
  for row in 0..block_size / lanes {
    first = row * lanes
    var at = [u32(0); lanes], words = [u32(0); lanes], found: u32 = 0
    for k in 0..lanes {
      at[k] = hash(high | block.high[first + k], low | block.low[first + k]) >> @shift
    }

    for k in 0..lanes { words[k] = @words[at[k] >> 5] }
    for k in 0..lanes {
      found |= if ((words[k] >> (at[k] & 31)) & 1) != 0 { u32(1) << k } else { 0 }
    }

    hits |= u64(found) << first
  }

  hits & block.used
}
