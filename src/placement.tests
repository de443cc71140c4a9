const nominal = List.filled_by(4, i => Strip { x: 10 * i, y: 0, lines: 5, sweep: :down })

fn Placement.corners(self) -> List<(Int, Int)> { @strips.map(strip => (strip.x, strip.y)) }

test "a flagged strip keeps its nominal place beside a neighbor that moved" {
  joins: List<Join> = [
    :aligned(Offset { x: 1, y: -2 }),
    :flagged(:no_match),
    :aligned(Offset { y: 3 }),
  ]
  expect place(nominal, joins, Links.new(4)).corners() == [(0, 0), (11, -2), (21, -2), (31, 1)]
}

// The first strip and the last are linked beforehand, at 4,7 from nominal.
fn placed_between_ends(joins: [Join]) -> Placement {
  var ends = Links.new(4)
  ends.link(0, 3, Offset { x: 4, y: 7 })
  place(nominal, joins, ends)
}

test "of a ring of aligned overlaps, the last is passed over" {
  placed = placed_between_ends(List.filled(3, Join.aligned(Offset { x: 1 })))
  expect placed.corners() == [(0, 0), (11, 0), (22, 0), (34, 7)]
  expect placed.overlaps.map(overlap => overlap.is_tied) == [false, false, true]
}

test "a flagged overlap gives way to aligned ones, even later ones" {
  placed =
    placed_between_ends([:flagged(:spikes), :aligned(Offset { x: 1 }), :aligned(Offset { y: 1 })])
  expect placed.corners() == [(0, 0), (13, 6), (24, 6), (34, 7)]
  expect placed.overlaps.map(overlap => overlap.is_tied) == [true, false, false]
}

test "an overlap that rests on another's nominal position isn't tied" {
  placed = placed_between_ends([:flagged(:spikes), :flagged(:narrow), :aligned(Offset { y: 1 })])
  expect placed.corners() == [(0, 0), (10, 0), (24, 6), (34, 7)]
  expect placed.overlaps[1]
    == Overlap { found: :flagged(:narrow), is_tied: false, moved: Offset { x: 4, y: 6 } }
}
