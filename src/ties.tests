import random
import ./alignment { Join }
import ./fixtures { jitter, tie }
import ./placement { Overlap }

// Some strips, the search's verdict on each overlap, and ties, of which a few are faulty.
data Scene { nominal: Mosaic, joins: List<Join>, ties: List<Tie> }

fn Scene.drawn(edit rng: random.Rng) -> Scene {
  (count, skew) = (2 + rng.below(8), rng.below(3))
  calibration = fixtures.instrument(edit rng, positions: 9, bands: 3, skew: skew)
  strips = List.filled_by(count, strip => Strip {
    x: jitter(edit rng, 2),
    y: jitter(edit rng, 2),
    lines: 9 + rng.below(3),
    sweep: if strip % 2 == 0 { :down } else { :up },
  })

  joins: List<Join> = List.filled_by(count - 1, _ => {
    offset = Offset { x: jitter(edit rng, 1), y: jitter(edit rng, 1) }
    if rng.below(2) == 0 { :aligned(offset) } else { :flagged(:no_match) }
  })

  // Every strip really covers the point 6,6.
  corners = strips.map(_ => (rng.below(3), rng.below(3)))
  ties = List.filled_by(rng.below(6), _ => {
    a = rng.below(count)
    b = (a + 1 + rng.below(count - 1)) % count
    var numbers = [a, 6 - corners[a].0, 6 - corners[a].1, b, 6 - corners[b].0, 6 - corners[b].1]
    if rng.below(8) == 0 { numbers[rng.below(6)] += jitter(edit rng, 8) }
    tie((numbers[0], numbers[1], numbers[2]), (numbers[3], numbers[4], numbers[5]))
  })

  Scene { nominal: Mosaic { calibration, strips }, joins, ties }
}

// The plain version keeps a list of links, each of which says how far one strip's corner is from
// another's, and follows them for every question.
data PlainLink { from: Int, to: Int, x: Int, y: Int }

fn distance(links: [PlainLink], from: Int, to: Int) -> (Int, Int)? {
  var reached = Map.of_pairs([(from, (0, 0))])
  for _ in links {
    for link in links {
      if reached.get(link.from) is some((x, y)) { reached[link.to] = (x + link.x, y + link.y) }
      if reached.get(link.to) is some((x, y)) { reached[link.from] = (x - link.x, y - link.y) }
    }
  }

  reached.get(to)
}

fn spread(shifts: [Int]) -> Int { shifts.sorted()[shifts.size - 1] - shifts.sorted()[0] }

fn Scene.has(self, pixel: Pixel) -> Bool {
  strip = @nominal.strips.get(pixel.strip) else return false
  table = @nominal.calibration
  width = table.positions.size + spread(table.bands.map(band => Int(band.position_shift)))
  height = strip.lines + spread(table.positions.map(position => Int(position.row_shift)))
  0 <= pixel.x < width and 0 <= pixel.y < height
}

data Faulty { tie: Int }

fn Scene.plain_ties(self) -> List<PlainLink> {
  var links = List<PlainLink>()
  for index, Tie { a, b } in @ties {
    (x, y) = (a.x - b.x, a.y - b.y)
    contradicts = distance(links, a.strip, b.strip) is some(known) and known != (x, y)
    if not @has(a) or not @has(b) or a.strip == b.strip or contradicts {
      fail Faulty { tie: index }
    }

    links.push(PlainLink { from: a.strip, to: b.strip, x, y })
  }

  links
}

fn Scene.overlap_link(self, i: Int, moved: Offset) -> PlainLink {
  (one, next) = (@nominal.strips[i], @nominal.strips[i + 1])
  PlainLink { from: i, to: i + 1, x: next.x - one.x + moved.x, y: next.y - one.y + moved.y }
}

fn Scene.plain_overlaps(self) -> List<Overlap> {
  var links = @plain_ties(), made_link = Set<Int>()
  for i, join in @joins {
    if join is :aligned(offset) and distance(links, i, i + 1) is none {
      links.push(@overlap_link(i, offset))
      made_link.add(i)
    }
  }

  firm = links
  for i, join in @joins {
    if join is :flagged(_) and distance(links, i, i + 1) is none {
      links.push(@overlap_link(i, Offset {}))
    }
  }

  List.filled_by(@joins.size, i => {
    (x, y) = distance(links, i, i + 1) else panic("every strip is linked by now")
    unmoved = @overlap_link(i, Offset {})
    Overlap {
      found: @joins[i],
      is_tied: not made_link.has(i) and distance(firm, i, i + 1) is not none,
      moved: Offset { x: x - unmoved.x, y: y - unmoved.y },
    }
  })
}

test "ties are refused, and overlaps are placed, as by the plain version" (seed: u32) {
  var rng = random.new(seed)
  scene = Scene.drawn(edit rng)
  expected = scene.plain_overlaps() catch faulty {
    _ = link(scene.ties, scene.nominal) catch refused {
      expect refused.message.starts_with("scan.json: tie {faulty.tie} ")
      return
    }

    panic("tie {faulty.tie} was accepted")
  }

  placed = placement.place(scene.nominal.strips, scene.joins, link(scene.ties, scene.nominal))
  expect placed.overlaps == expected
}

test "at every wavelength, both pixels of a tie show what their strips have where it lands" (
  seed: u32,
) {
  var rng = random.new(seed)
  scene = Scene.drawn(edit rng)
  links = link(scene.ties, scene.nominal) catch _ { return }  // The test above covers these.
  placed = placement.place(scene.nominal.strips, scene.joins, links)
  var whole = Mosaic { ..scene.nominal, strips: placed.strips }
  whole.move_to_origin()
  for Tie { a, b } in scene.ties {
    spot = landing(a, whole)
    for pixel in [a, b] {
      in_place = Mosaic { ..whole, strips: [whole.strips[pixel.strip]], first_number: pixel.strip }
      for band in 0..3 {
        expect scene.nominal.alone(pixel.strip).source(pixel.x, pixel.y, band)
          == in_place.source(spot.x, spot.y, band)
      }
    }
  }
}
