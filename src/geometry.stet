// Offsets, pixels and spans, which all the stages share.

// How far a strip is moved right and down, usually from its nominal place beside another.
pub data Offset { x: Int = 0, y: Int = 0 }

// A pixel of the pictures, counted from their top left corner.
pub data Spot { x: Int, y: Int }

pub Spot is Shown {
  fn text(self) -> Text { "{@x},{@y}" }
}

pub Spot is FromText {
  misfit = "must be X,Y in whole pixels"

  fn read(text: Str) -> Spot? {
    (x, y) = text.cut(',')
    Spot { x: try x.to_int(), y: try (try y).to_int() }
  }
}

// The numbers from..to.
pub data Span { from: Int, to: Int }

pub fn Span.size(self) -> Int { @to - @from }

pub spec fn Span.has(self, number: Int) -> Bool { @from <= number < @to }

// Returns the smallest span that holds both.
pub fn Span.joined(self, other: Span) -> Span {
  claim every number: Int {
    if @has(number) or other.has(number) { result.has(number) }
  }

  if @size() == 0 { return other }
  if other.size() == 0 { return self }
  Span { from: min(@from, other.from), to: max(@to, other.to) }
}

// Returns at most `count` parts, none of them empty, whose sizes differ by at most 1.
pub fn Span.divided(self, count: Int) -> List<Span> {
  claim every number in @from..@to {
    count <= 0 or any part in result { part.has(number) }
  }

  parts = min(count, @size())
  found = List.filled_by(parts, i => Span {
    from: @from + i * @size() / parts,
    to: @from + (i + 1) * @size() / parts,
  })

  prove every i in 0..parts {
    every number in @from..found[i].to {
      any part in found { part.has(number) }
    }
  }

  found
}
