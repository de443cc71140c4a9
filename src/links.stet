// Which strips are linked, directly or through others. Linked strips make a group, which from then
// on only moves as a whole.
import ./correlation { Offset }

// `moves` has how far each strip is from its nominal place. Only the difference between two strips
// of one group means anything.
pub type Links { pub readonly moves: List<Offset>, group_of: List<Int>, members: List<List<Int>> }

pub fn Links.new(strips: Size) -> Links {
  Links {
    moves: List.filled(strips, Offset {}),
    group_of: List.filled_by(strips, strip => strip),
    members: List.filled_by(strips, strip => [strip]),
  }
}

pub fn Links.are_linked(self, first: Int, second: Int) -> Bool {
  @group_of[first] == @group_of[second]
}

// Whether no strip up to this one is linked with a later one.
pub spec fn Links.is_cut_after(self, strip: Int) -> Bool {
  every i, one in @group_of {
    every j, other in @group_of {
      if i <= strip < j { one != other }
    }
  }
}

// How far the second strip is from its nominal place beside the first.
pub fn Links.offset(self, first: Int, second: Int) -> Offset {
  require @are_linked(first, second)

  Offset { x: @moves[second].x - @moves[first].x, y: @moves[second].y - @moves[first].y }
}

// Links the second strip to the first at `offset` from nominal, unless they're linked already.
pub fn Links.link(edit self, first: Int, second: Int, offset: Offset) {
  if @are_linked(first, second) { return }

  x = @moves[first].x + offset.x - @moves[second].x
  y = @moves[first].y + offset.y - @moves[second].y
  (one, other) = (@group_of[first], @group_of[second])

  // The smaller group moves, so that a scan of many strips doesn't take quadratic time.
  if @members[other].size <= @members[one].size {
    @merge(other, one, Offset { x, y })
  } else {
    @merge(one, other, Offset { x: -x, y: -y })
  }
}

fn Links.merge(edit self, moved: Int, kept: Int, shift: Offset) {
  strips = replace(edit @members[moved], [])
  for strip in strips {
    @group_of[strip] = kept
    @moves[strip] = Offset { x: @moves[strip].x + shift.x, y: @moves[strip].y + shift.y }
  }

  @members[kept].append(strips)
}
