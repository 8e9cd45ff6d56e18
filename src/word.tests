import ./helpers { spelled }

fn distance(from: Str, to: Str) -> Int { spelled(from).distance_to(spelled(to)) }

expect "{spelled("glub7")}" == "glub7"
expect Word.of("glub777") is none

test "an insertion, a deletion and a replacement each cost one edit" {
  expect distance("glub", "glub") == 0
  expect distance("glub", "gl7ub") == 1
  expect distance("glub7", "lub7") == 1
  expect distance("glub", "glob") == 1
}

test "a swap costs two edits, and so does moving a key to the other end" {
  expect distance("glub", "gulb") == 2
  expect distance("glub47", "7glub4") == 2
}

test "words with nothing in common cost the longer one's length" {
  expect distance("aaaa", "777777") == 6
  expect distance("", "glub") == 4
}
