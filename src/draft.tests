import /support/cells { rect }

type Place = Int where 0 <= it < 20
type Length = Int where 1 <= it <= 10

test "a draft's lookups agree with a plain list, as regions replace each other" (
  boxes: List<(Place, Place, Length, Length)>,
) {
  var draft = Draft.new(), plain = List<Rect>()
  for (x, y, width, height) in boxes {
    (corner, box) = (Point { x, y }, rect(x, y, x + width, y + height))
    in_the_way = Set.of(plain.filter(region => region.overlaps(box)))
    expect draft.has(corner) == plain.any(region => region.has(corner))
    expect draft.overlapping(box) == in_the_way
    expect Set.of(draft.layout().overlapping(box)) == in_the_way

    draft.replace(in_the_way.keys(), [box])
    plain = plain.filter(region => not in_the_way.has(region)) + [box]
  }
}
