// Places the strips: by the user's ties, then by the aligned overlaps, and then by the flagged
// ones.
import ./alignment { Join }
import ./geometry { Offset }
import ./links { Links, lies_at }
import ./mosaic { Strip }

// What became of a strip's overlap with the one before.
pub data Overlap {
  found: Join,    // The search's verdict.
  is_tied: Bool,  // Whether it was passed over, as ties and other matches had placed its strips.
  moved: Offset,  // How far from their nominal offset its strips end up.
}

// The match that the search found, if ties have put the strips elsewhere.
pub fn Overlap.overruled_match(self) -> Offset? {
  if @found is :aligned(offset) and offset != @moved { offset } else { none }
}

// `overlaps[i]` is between strips i and i + 1.
pub data Placement { strips: List<Strip>, overlaps: List<Overlap> }

// Whether it's moved by just what the search found, and so not at all if it's flagged.
pub spec fn Overlap.is_as_found(self) -> Bool {
  not @is_tied and @moved == if @found is :aligned(offset) { offset } else { Offset {} }
}

// Whether a placement of the strips has every overlap that's reported as aligned at its match.
pub spec fn keeps_aligned(placed: [Strip], nominal: [Strip], overlaps: [Overlap]) -> Bool {
  every i, overlap in overlaps {
    if not overlap.is_tied and overlap.found is :aligned(offset) {
      lies_at(placed, nominal, i, i + 1, offset)
    }
  }
}

// Whether it has every overlap that's reported as tied where the report says.
pub spec fn keeps_tied(placed: [Strip], nominal: [Strip], overlaps: [Overlap]) -> Bool {
  every i, overlap in overlaps {
    if overlap.is_tied { lies_at(placed, nominal, i, i + 1, overlap.moved) }
  }
}

// `joins[i]` is between strips i and i + 1, and `links` has what the ties have linked.
pub fn place(nominal: [Strip], joins: [Join], take links: Links) -> Placement {
  require nominal.size == joins.size + 1, links.moves.size == nominal.size
  claim result.strips.size == nominal.size and result.overlaps.size == joins.size
  claim every i, strip in result.strips {
    strip.lines == nominal[i].lines and strip.sweep == nominal[i].sweep
  }

  claim every i, overlap in result.overlaps {
    overlap.found == joins[i] and lies_at(result.strips, nominal, i, i + 1, overlap.moved)
  }

  // The search alone decides an overlap that no tie reaches across.
  claim every i, overlap in result.overlaps {
    if (old links).is_cut_after(i) { overlap.is_as_found() }
  }

  claim keeps_aligned(result.strips, nominal, result.overlaps)
  claim (old links).allows(result.strips, nominal)

  // The ties and the aligned overlaps leave no other place for a tied one.
  claim every other: List<Strip> {
    if (old links).allows(other, nominal) and keeps_aligned(other, nominal, result.overlaps) {
      keeps_tied(other, nominal, result.overlaps)
    }
  }

  var made_link = List<Bool>()
  for i, join in joins {
    invariant links.moves.size == nominal.size and made_link.size == i
    invariant links.extends(old links)
    invariant every k in 0..i {
      if made_link[k] {
        joins[k] is :aligned(offset) and links.holds(k, k + 1, offset)
      }
    }

    invariant every k in 0..i {
      if joins[k] is :aligned(_) { links.are_linked(k, k + 1) }
    }

    invariant every k in 0..joins.size {
      if (old links).is_cut_after(k) {
        if k < i and joins[k] is :aligned(_) { made_link[k] } else { links.is_cut_after(k) }
      }
    }

    invariant every other: List<Strip> {
      if (old links).allows(other, nominal) and every k in 0..i {
        if made_link[k] and joins[k] is :aligned(offset) {
          lies_at(other, nominal, k, k + 1, offset)
        }
      } {
        links.allows(other, nominal)
      }
    }

    made_link.push(join is :aligned(_) and not links.are_linked(i, i + 1))
    if join is :aligned(offset) { links.link(i, i + 1, offset) }
  }

  // This is settled before any flagged overlap makes a link, so that none rests on one.
  is_tied = List.filled_by(joins.size, i => links.are_linked(i, i + 1) and not made_link[i])

  // Only flagged overlaps can be left unlinked by now.
  spec firm = links
  for i in 0..joins.size {
    invariant links.moves.size == nominal.size and links.extends(firm)
    invariant every k in 0..joins.size {
      if firm.is_cut_after(k) {
        if k < i { links.holds(k, k + 1, Offset {}) } else { links.is_cut_after(k) }
      }
    }

    links.link(i, i + 1, Offset {})
  }

  Placement {
    strips: List.filled_by(nominal.size, i => {
      (strip, moved) = (nominal[i], links.offset(0, i))
      Strip { ..strip, x: strip.x + moved.x, y: strip.y + moved.y }
    }),
    overlaps: List.filled_by(joins.size, i => {
      Overlap { found: joins[i], is_tied: is_tied[i], moved: links.offset(i, i + 1) }
    }),
  }
}
