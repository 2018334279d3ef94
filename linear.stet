// Functions on 64-bit words that respect xor, so that f(a ^ b) == f(a) ^ f(b). One is given by its
// images, which are its results for the 64 words that have a single bit set.

// The precomputed result for each value of each of a word's bytes.
pub type LinearMap { tables: [[u64; 256]; 8] }

pub fn LinearMap.of(images: [u64; 64]) -> LinearMap {
  var tables = [[u64(0); 256]; 8]
  for place in 0..8 {
    for byte in 0..256 {
      for bit in 0..8 {
        if (byte >> bit) & 1 == 1 { tables[place][byte] ^= images[8 * place + bit] }
      }
    }
  }

  LinearMap { tables }
}

pub inline fn LinearMap.apply(self, word: u64) -> u64 {
  var image = u64(0)
  for place in 0..8 { image ^= @tables[place][u8.wrap(word >> (8 * place))] }
  image
}

// Returns the images of the function that undoes the given one, by Gauss-Jordan elimination.
pub fn inverse(images: [u64; 64]) -> [u64; 64] {
  // The given function takes inputs[row] to outputs[row] throughout.
  var inputs = [u64(0); 64], outputs = copy images
  for row in 0..64 { inputs[row] = u64(1) << row }

  for bit in 0..64 {
    mask = u64(1) << bit
    offset = outputs[bit..].find_where(output => output & mask != 0)
      else panic("the function has no inverse")
    inputs.swap(bit, bit + offset)
    outputs.swap(bit, bit + offset)
    for row in 0..64 {
      if row != bit and outputs[row] & mask != 0 {
        inputs[row] ^= inputs[bit]
        outputs[row] ^= outputs[bit]
      }
    }
  }

  inputs
}
