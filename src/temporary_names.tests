import ./wording { Caseless, Letter, Neighbor, Piece, words, words_ignoring }

test "a temporary name is dropped, and what's inside it is kept" {
  expect words("no /tmp/tmp.XkQz_p/out or /var/tmp/qwz: gone") == "gone no or out var"
}

test "a temporary name is dropped whole if it has the job's name in it" {
  expect words("no /tmp/api-arm.XkQzp/out") == "no out"
}

test "no temporary name changes a wording" (pieces: List<Piece>) {
  expect words("no /tmp/{pieces.map(piece => piece.text).join("")}/out") == "no out"
}

// Each word is followed by the joiner, so that words with and without case make one name.
test "no temporary name in any alphabet changes a wording, whatever is beside it" (
  parts: List<(Letter, Caseless)>,
  last: Neighbor,
) {
  joiner = each("-", "_", ".")
  name = parts.flat_map(((letter, caseless)) => [letter.text, caseless.text]) + [last.text]
  form = each("no /tmp/NAME", "ΟΔΟΣ/tmp/NAME/out", "/tmp/NAME:Σ", "a/tmp/NAMEを開けません")
  message = form.replace("NAME", name.join(joiner))
  expect words(message) == words(form.replace("NAME", "x"))
  expect words_ignoring("q*,ж*", message) == words(message)
}

test "a temporary name ends where an ignored one does" (caseless: Caseless, neighbor: Neighbor) {
  (first, second) = each((caseless.text, neighbor.text), (neighbor.text, caseless.text))
  expect words("no/tmp/{first}{second} left") == words("no {second} left")
  expect words("ファイル/tmp/{first}{second}") == words("ファイル {second}")
}
