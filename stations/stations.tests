const readme: Str = embed "../README.md"
const source: Str = embed "stations.stet"

test "README.md prints this code, and no other but its first example" {
  blocks = readme.split_text("```stet\n").list()[2..].map(rest => rest.cut_text("```").0)
  first_line = try blocks[0].lines().first()
  expect blocks.join("\n") == source[try source.find_bytes(first_line)..]
}
