import ../rules/sketches { Sketches, depths_of }

fn is_inside(inner: Area, outer: Area) -> Bool {
  outer.left < inner.left
    and inner.right < outer.right
    and outer.top < inner.top
    and inner.bottom < outer.bottom
}

fn are_apart(a: Area, b: Area) -> Bool {
  max(max(b.left - a.right, a.left - b.right), max(b.top - a.bottom, a.top - b.bottom)) >= 3
}

test "a box is inside its parents, and clear of their cards and of every other box" (
  sketches: Sketches,
  sizes: [(u8, u8); 9],
  slack: u8,
) {
  nesting = Nesting(depths_of(sketches).map(depth => Size(depth)))
  cards = sizes.map(((width, height)) => Extent { width: 10 + width % 40, height: 4 + height % 40 })
  packing = pack(nesting, cards, slack % 7)
  expect packing.boxes.size == sketches.size
  for later, box in packing.boxes {
    expect is_inside(box, packing.extent.at(Point { x: 0, y: 0 }))
    expect box.width() >= cards[later].width and box.height() >= cards[later].height
    for earlier, other in packing.boxes[..later] {
      if nesting.holds(earlier, later) {
        expect is_inside(box, other)
        expect are_apart(box, cards[earlier].at(Point { x: other.left, y: other.top }))
      } else {
        expect are_apart(box, other)
      }
    }
  }
}

test "many states fill about the shape of a screen" {
  count = each(12, 60, 300)
  extent = pack(
    Nesting(List.filled(count, Size(0))),
    List.filled(count, Extent { width: 14, height: 8 }),
  ).extent
  expect extent.height <= extent.width <= extent.height * 5 / 2
}
