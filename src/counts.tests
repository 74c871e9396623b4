import json

// This finds a tally's fields by itself, so it fails if a new one is left out of the list.
test "each of a tally's counts is listed once, and those that a mail names add up to its frames" {
  fields = json.decode<Map<Text, Int>>(json.encode(Tally {})).keys()
  amounts = List.filled_by(fields.size, i => 1 << i)
  by_field = Map.of_pairs(List.filled_by(fields.size, i => (fields[i], amounts[i])))
  tally = json.decode<Tally>(json.encode(by_field))
  expect of(tally).map(count => count.amount).sorted() == (amounts + [tally.frames()]).sorted()
  expect of(tally).filter(count => count.words is not none).sum(it => it.amount) == tally.frames()
}
