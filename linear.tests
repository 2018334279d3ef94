fn images_of(f: fn(u64) -> u64) -> [u64; 64] {
  var images = [u64(0); 64]
  for bit in 0..64 { images[bit] = f(u64(1) << bit) }
  images
}

// The rotation makes elimination swap rows, and the shift makes it combine them.
fn scramble(word: u64) -> u64 { (word ^ (word >> 7)).rotate_left(13) }

const forward = LinearMap.of(images_of(scramble))
const backward = LinearMap.of(inverse(images_of(scramble)))

test "the tables give the function's results, and the inverse undoes them" (word: u64) {
  expect forward.apply(word) == scramble(word)
  expect backward.apply(scramble(word)) == word
}
