import ./helpers { family_of }

type Small = Int where 0 <= it < 4
type Range = all | between(Small, Small)

fn family_with(ranges: [Range]) -> Family {
  family_of(ranges.map(range => match range {
    :all => (0, 3)
    :between(one, other) => (Int(min(one, other)), Int(max(one, other)))
  }))
}

// The families that are printed are these pieces, so their shapes and their order matter.
test "the pieces are just those that come of cutting each one in turn" (cuts: List<[Range; 3]>) {
  whole = family_with([:all, :all, :all])
  var left = Remainder(whole), pieces: List<Family> = [whole]
  for ranges in cuts {
    cut = family_with(ranges)
    parts = pieces.filter_map(piece => piece.intersection(cut))
    expect left.few_pieces_in(cut, most: parts.size) == parts
    expect left.meets(cut, :everything) == (parts.size > 0)
    if parts.size > 0 { expect left.few_pieces_in(cut, most: parts.size - 1) is none }

    pieces = pieces.flat_map(piece => {
      if piece.overlaps(cut) { piece.without(cut) } else { List.filled(1, piece) }
    })

    left = left.without(cut, :everything)
    expect left.families() == pieces
  }
}
