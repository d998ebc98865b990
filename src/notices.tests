import ./samples { essential, flood, limited, one_hop, pass_along }

test "a fuller copy covers a stripped one, and not the reverse" {
  stripped = flood([essential("text")])
  fuller = flood([one_hop("battery"), essential("text")])
  expect fuller.covers(stripped) and fuller.covers(fuller)
  expect not stripped.covers(fuller)
}

test "a copy doesn't cover one that can go where it can't" {
  expect not flood([essential("text"), essential("area")]).covers(flood([essential("text")]))
}

test "a copy doesn't cover another value or another notice" {
  expect not flood([pass_along("map", "a")]).covers(flood([pass_along("map", "b")]))
  expect not flood([]).covers(NoticeCopy { notice: "fire", fields: [] })
}

test "a copy only covers one that has no more hops left, however full it is" {
  (stripped, fuller) = (limited([], 1, 3), limited([one_hop("battery")], 2, 3))
  expect not fuller.covers(stripped) and not stripped.covers(fuller)
  expect stripped.covers(limited([], each(1..=3), 3)) and fuller.covers(limited([], 2, 3))
  expect not limited([], 2, 3).covers(stripped)
}

test "a shelf keeps just the fullest copies" {
  left = flood([one_hop("left")])
  right = flood([one_hop("right")])
  both = flood([one_hop("left"), one_hop("right")])
  var shelf = Shelf.new()
  expect shelf.add(left) and shelf.add(right)
  expect not shelf.add(left)
  expect shelf.copies("flood") == [left, right]

  expect shelf.add(both)
  expect not shelf.add(right)
  expect shelf.copies("flood") == [both]
  expect shelf.copies("fire").is_empty() and shelf.notices() == ["flood"]
}
