import ./notation { Notation }

// Returns the patterns' positions, from the widest to the narrowest.
fn order_of(patterns: [Str]) -> List<Int> {
  var notation = Notation.new(), items = List<(Int, Family)>()
  for at, pattern in patterns { items.push((at, notation.read_pattern(pattern).family)) }

  widest(items, items.size, item => item.1).map(item => item.0)
}

fn width_of(pattern: Str) -> Int? {
  var notation = Notation.new()
  measure(notation.read_pattern(pattern).family).to_int()
}

test "a segment's size is how many members it has, up to a million" {
  expect width_of(each("/", "/news/2004/", `/{x: "a"}`)) == 1
  expect width_of(`/{x: year}`) == 200
  expect width_of(`/{x: "a" | "b" | 8..11 | 09}`) == 7
  expect width_of(`/{x: 1..999999}`) == 999_999

  set = each("1..1000000", "0..1000000", "any", "word", "number", `any except "a" | year`)
  expect width_of("/\{x: {set}}") == 1_000_000
}

test "the sizes are multiplied, and the product has no limit" {
  expect width_of(`/a/{x: year}/{y}/{z: 01..12}`) == 2_400_000_000

  // These differ by one part in a million million, and are far too large for a float.
  start = List.filled_by(60, at => "/\{c{at}}").join("")
  narrower = start + `/{x: 1..999998}/{y}`
  wider = start + `/{x: 1..999999}/{y: 1..999999}`
  expect order_of([narrower, wider]) == [1, 0]
}

test "of equal widths, the one with fewer fixed segments comes first, and then the earlier" {
  expect order_of([`/a/{y: 1..4}`, `/{x: 1..4}/b`, `/{x: 1..2}/{y: 5..6}`, `/c/{y: 1..5}`])
    == [3, 2, 0, 1]
  expect order_of([`/{x: number}`, `/{x: word except "a"}`, `/{x}`, `/{x: 1..1000000}`])
    == [0, 1, 2, 3]
}

test "a long list keeps its ties in order too" {
  patterns = List.filled_by(100, at => "/{at}/\{x: 1..{2 + at % 2}}")
  expect order_of(patterns.map(pattern => pattern[..]))
    == List.filled_by(50, at => 2 * at + 1) + List.filled_by(50, at => 2 * at)
}
