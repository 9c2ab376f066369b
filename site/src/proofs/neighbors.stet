// Why searching nine squares finds every touch.
part of neighbors

// Each figure's index is listed in the square where it stands.
spec fn lists_all(squares: [List<Size>], figures: [Figure]) -> Bool {
  squares.size == columns * rows and every index in 0..figures.size {
    (column, row) = square_at(figures[index].at)
    squares[row * columns + column].has(index)
  }
}

// Any touch that it has felt is real. If it has felt none, there's none in the earlier squares.
spec fn Senses.has_searched_to(self, column: Int, row: Int, index: Int, figures: [Figure]) -> Bool {
  require 0 <= index < figures.size

  if @is_touched { return is_touched(index, figures) }
  every other in 0..figures.size {
    (its_column, its_row) = square_at(figures[other].at)
    if other != index and are_touching(figures[index], figures[other]) {
      its_row > row or (its_row == row and its_column >= column)
    }
  }
}

spec fn are_adjacent(a: (Int, Int), b: (Int, Int)) -> Bool {
  -1 <= a.0 - b.0 <= 1 and -1 <= a.1 - b.1 <= 1
}

// Nobody outside the nine squares can be touching, however the floats round.
proof fn touching_is_adjacent(own: Figure, other: Figure) {
  require are_touching(own, other)
  claim are_adjacent(square_at(own.at), square_at(other.at))

  offset = other.at - own.at
  prove offset.length_squared() < 3
  prove offset.x * offset.x < 3.5
  prove offset.y * offset.y < 3.5
  prove -2 < offset.x < 2
  prove -2 < offset.y < 2
  near_is_adjacent(own.at.x, other.at.x, field.size.x / 2, columns - 1)
  near_is_adjacent(own.at.y, other.at.y, field.size.y / 2, rows - 1)
}

// A square's column or its row.
spec fn strip_at(x: F32, half: F32, last: Size) -> Int {
  ((x + half) / sight).to_int_clamped(0, last)
}

// Far outside the field, where rounding is coarse, both places are clamped to the same strip.
proof fn near_is_adjacent(a: F32, b: F32, half: F32, last: Size) {
  require -2 < b - a < 2 and 0 <= half <= 500 and last <= 100
  claim -1 <= strip_at(a, half, last) - strip_at(b, half, last) <= 1

  (from, to) = ((a + half) / sight, (b + half) / sight)
  if a > 1000 {
    prove b > 900
    prove from > 101 and to > 101
    prove strip_at(a, half, last) == last
    prove strip_at(b, half, last) == last
  } else if a < -1000 {
    prove b < -900
    prove from < 0 and to < 0
    prove strip_at(a, half, last) == 0
    prove strip_at(b, half, last) == 0
  } else {
    prove -1000 <= a <= 1000
    prove -1100 <= b <= 1100
    prove -0.5 < from - to < 0.5
    prove -300 < from < 300 and -300 < to < 300
    close_is_adjacent(from, to, last)
  }
}

proof fn close_is_adjacent(from: F32, to: F32, last: Size) {
  require -0.5 < from - to < 0.5 and -300 < from < 300 and -300 < to < 300
  claim -1 <= from.to_int_clamped(0, last) - to.to_int_clamped(0, last) <= 1
}
