test "a group moves as a whole, whichever side of a link it's on" {
  var links = Links.new(5)
  links.link(0, 1, Offset { x: 1 })
  links.link(3, 2, Offset { y: 2 })
  links.link(3, 4, Offset { x: 5, y: 5 })
  expect links.are_linked(2, 4) and not links.are_linked(1, 2)

  (first, second, offset) = each((1, 2, Offset { x: 10, y: 20 }), (2, 1, Offset { x: -10, y: -20 }))
  links.link(first, second, offset)
  expect [1, 2, 3, 4].map(strip => links.offset(0, strip)).map(moved => (moved.x, moved.y))
    == [(1, 0), (11, 20), (11, 18), (16, 23)]
}

test "a link between strips that are already linked changes nothing" {
  var links = Links.new(3)
  links.link(0, 1, Offset { x: 1 })
  links.link(1, 2, Offset { y: 1 })
  before = links
  links.link(2, each(0, 1, 2), Offset { x: 7, y: 7 })
  expect links == before
}
