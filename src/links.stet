// Which strips are linked, directly or through others. Linked strips make a group, which from then
// on only moves as a whole.
import ./geometry { Offset }
import ./mosaic { Strip }

// `moves` has how far each strip is from its nominal place. Only the difference between two strips
// of one group means anything.
pub type Links { pub readonly moves: List<Offset>, group_of: List<Int>, members: List<List<Int>> }
  claim @group_of.size == @moves.size and @members.size == @moves.size
  claim every strip, group in @group_of {
    0 <= group < @members.size and @members[group].has(strip)
  }
  claim every group, strips in @members {
    every k, strip in strips {
      0 <= strip < @group_of.size
        and @group_of[strip] == group
        and every j in 0..k { strips[j] != strip }
    }
  }

// Whether the second strip lies at `offset` from its nominal place beside the first.
pub spec fn lies_at(
  placed: [Strip],
  nominal: [Strip],
  first: Int,
  second: Int,
  offset: Offset,
) -> Bool {
  (some(one), some(two)) = (placed.get(first), placed.get(second)) else return false
  (some(from), some(to)) = (nominal.get(first), nominal.get(second)) else return false
  two.x - one.x == to.x - from.x + offset.x and two.y - one.y == to.y - from.y + offset.y
}

// Whether the second strip is linked to the first at `offset` from nominal.
pub spec fn Links.holds(self, first: Int, second: Int, offset: Offset) -> Bool {
  (some(one), some(two)) = (@moves.get(first), @moves.get(second)) else return false
  @group_of.get(first) == @group_of.get(second)
    and two.x - one.x == offset.x
    and two.y - one.y == offset.y
}

// Whether it still has every link of `earlier`, at the same offset.
pub spec fn Links.extends(self, earlier: Links) -> Bool {
  @moves.size == earlier.moves.size and every i, one in earlier.moves {
    every j, two in earlier.moves {
      if earlier.group_of.get(i) == earlier.group_of.get(j) {
        @group_of.get(i) == @group_of.get(j)
          and @moves[j].x - @moves[i].x == two.x - one.x
          and @moves[j].y - @moves[i].y == two.y - one.y
      }
    }
  }
}

// Whether some placement of the strips keeps every link.
pub spec fn Links.allows(self, placed: [Strip], nominal: [Strip]) -> Bool {
  placed.size == @moves.size and nominal.size == @moves.size and every i, one in @moves {
    every j, two in @moves {
      if @group_of.get(i) == @group_of.get(j) {
        placed[j].x - placed[i].x == nominal[j].x - nominal[i].x + two.x - one.x
          and placed[j].y - placed[i].y == nominal[j].y - nominal[i].y + two.y - one.y
      }
    }
  }
}

pub fn Links.new(strips: Size) -> Links {
  Links {
    moves: List.filled(strips, Offset {}),
    group_of: List.filled_by(strips, strip => strip),
    members: List.filled_by(strips, strip => [strip]),
  }
}

pub fn Links.are_linked(self, first: Int, second: Int) -> Bool {
  @group_of[first] == @group_of[second]
}

// Whether no strip up to this one is linked with a later one.
pub spec fn Links.is_cut_after(self, strip: Int) -> Bool {
  every i, one in @group_of {
    every j, other in @group_of {
      if i <= strip < j { one != other }
    }
  }
}

// How far the second strip is from its nominal place beside the first.
pub fn Links.offset(self, first: Int, second: Int) -> Offset {
  require @are_linked(first, second)

  Offset { x: @moves[second].x - @moves[first].x, y: @moves[second].y - @moves[first].y }
}

// Links the second strip to the first at `offset` from nominal, unless they're linked already.
pub fn Links.link(edit self, first: Int, second: Int, offset: Offset) {
  claim @moves.size == old @moves.size and @are_linked(first, second)
  claim if (old self).are_linked(first, second) {
    identical(self, old self)
  } else {
    @holds(first, second, offset)
  }

  // No link is ever undone, and nothing is linked but what follows from this one.
  claim @extends(old self)
  claim every placed: List<Strip>, nominal: List<Strip> {
    if (old self).allows(placed, nominal) and lies_at(placed, nominal, first, second, offset) {
      @allows(placed, nominal)
    }
  }

  claim every strip: Int {
    if (old self).is_cut_after(strip) and (first <= strip) == (second <= strip) {
      @is_cut_after(strip)
    }
  }

  if @are_linked(first, second) { return }

  x = @moves[first].x + offset.x - @moves[second].x
  y = @moves[first].y + offset.y - @moves[second].y
  (one, other) = (@group_of[first], @group_of[second])

  // The smaller group moves, so that a scan of many strips doesn't take quadratic time.
  if @members[other].size <= @members[one].size {
    @merge(other, one, Offset { x, y })
  } else {
    @merge(one, other, Offset { x: -x, y: -y })
  }
}

fn Links.merge(edit self, moved: Int, kept: Int, shift: Offset) {
  require moved != kept
  claim @moves.size == old @moves.size
  claim every strip, was in old @moves {
    if (old @group_of)[strip] == moved {
      @group_of[strip] == kept
        and @moves[strip].x == was.x + shift.x
        and @moves[strip].y == was.y + shift.y
    } else {
      @group_of[strip] == (old @group_of)[strip] and @moves[strip] == was
    }
  }

  strips = replace(edit @members[moved], [])
  for done, strip in strips {
    invariant every i, was in old @moves {
      if strips[..done].has(i) {
        @group_of[i] == kept and @moves[i].x == was.x + shift.x and @moves[i].y == was.y + shift.y
      } else {
        @group_of[i] == (old @group_of)[i] and @moves[i] == was
      }
    }

    @group_of[strip] = kept
    @moves[strip] = Offset { x: @moves[strip].x + shift.x, y: @moves[strip].y + shift.y }
  }

  @members[kept].append(strips)
}
