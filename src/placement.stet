// Places the strips: by the user's ties, then by the aligned overlaps, and then by the flagged
// ones.
import ./alignment { Join }
import ./correlation { Offset }
import ./links { Links }
import ./mosaic { Strip }

// What became of a strip's overlap with the one before.
pub data Overlap {
  found: Join,  // The search's verdict.
  // Whether ties and other aligned overlaps placed its strips, and it was passed over.
  is_tied: Bool,
  moved: Offset,  // How far from their nominal offset its strips end up.
}

// The match that the search found, if ties have put the strips elsewhere.
pub fn Overlap.overruled_match(self) -> Offset? {
  if @found is :aligned(offset) and offset != @moved { offset } else { none }
}

// `overlaps[i]` is between strips i and i + 1.
pub data Placement { strips: List<Strip>, overlaps: List<Overlap> }

// Whether the second strip lies at `offset` from its nominal place beside the first.
pub spec fn lies_at(
  placed: [Strip],
  nominal: [Strip],
  first: Int,
  second: Int,
  offset: Offset,
) -> Bool {
  (some(one), some(two)) = (placed.get(first), placed.get(second)) else return false
  (some(from), some(to)) = (nominal.get(first), nominal.get(second)) else return false
  two.x - one.x == to.x - from.x + offset.x and two.y - one.y == to.y - from.y + offset.y
}

// Whether it's moved by just what the search found, and so not at all if it's flagged.
pub spec fn Overlap.is_as_found(self) -> Bool {
  not @is_tied and @moved == if @found is :aligned(offset) { offset } else { Offset {} }
}

// `joins[i]` is between strips i and i + 1, and `links` has what the ties have linked.
pub fn place(nominal: [Strip], joins: [Join], take links: Links) -> Placement {
  require nominal.size == joins.size + 1, links.moves.size == nominal.size
  claim result.strips.size == nominal.size and result.overlaps.size == joins.size
  claim every i, strip in result.strips {
    strip.lines == nominal[i].lines and strip.sweep == nominal[i].sweep
  }

  claim every i, overlap in result.overlaps {
    overlap.found == joins[i] and lies_at(result.strips, nominal, i, i + 1, overlap.moved)
  }

  // The search alone decides an overlap that no tie reaches across.
  claim every i, overlap in result.overlaps {
    if (old links).is_cut_after(i) { overlap.is_as_found() }
  }

  var made_link = List<Bool>()
  for i, join in joins {
    made_link.push(join is :aligned(_) and not links.are_linked(i, i + 1))
    if join is :aligned(offset) { links.link(i, i + 1, offset) }
  }

  // This is settled before any flagged overlap makes a link, so that none rests on one.
  is_tied = List.filled_by(joins.size, i => links.are_linked(i, i + 1) and not made_link[i])

  // Only flagged overlaps can be left unlinked by now.
  for i in 0..joins.size { links.link(i, i + 1, Offset {}) }

  Placement {
    strips: List.filled_by(nominal.size, i => {
      (strip, moved) = (nominal[i], links.offset(0, i))
      Strip { ..strip, x: strip.x + moved.x, y: strip.y + moved.y }
    }),
    overlaps: List.filled_by(joins.size, i => {
      Overlap { found: joins[i], is_tied: is_tied[i], moved: links.offset(i, i + 1) }
    }),
  }
}
