// What each insect senses of those around it. Only insects in nearby squares are compared.
import shading { Vec2, sqrt }
import ./field

part proofs/neighbors

// Antennae and legs meet when two insects are nearer than this.
pub const reach: F32 = 1.5
pub const sight: F32 = 6
const elbow_room: F32 = 3.4

// A square is as wide as an insect can see, and these many of them cover the field.
const columns = 24
const rows = 14

// How an insect appears to the others. One that's in the air touches nobody.
pub data Figure { at: Vec2, facing: Vec2, is_gregarious: Bool, is_airborne: Bool }

// `crowding` points away from those who are too near. `band_offset` and `band_facing` are sums over
// the gregarious insects in sight, of which there are `band_size`.
pub data Senses {
  is_touched: Bool = false,
  crowding: Vec2 = Vec2.zero(),
  band_size: u32 = 0,
  band_offset: Vec2 = Vec2.zero(),
  band_facing: Vec2 = Vec2.zero(),
}

// What a contact is. Neither temperament nor facing comes into it.
spec fn are_touching(own: Figure, other: Figure) -> Bool {
  not own.is_airborne and not other.is_airborne and sqrt((other.at - own.at).length_squared()) < 1.5
}

pub spec fn is_touched(index: Int, figures: [Figure]) -> Bool {
  require 0 <= index < figures.size

  any other in 0..figures.size {
    other != index and are_touching(figures[index], figures[other])
  }
}

pub fn sense_all(figures: [Figure]) -> List<Senses> {
  claim result.size == figures.size
  claim every index in 0..figures.size { result[index].is_touched == is_touched(index, figures) }

  squares = sort_into_squares(figures)
  List.filled_by(figures.size, index => sense_one(index, figures, squares))
}

fn sort_into_squares(figures: [Figure]) -> List<List<Size>> {
  claim lists_all(result, figures)

  var squares = List.filled(columns * rows, List<Size>())
  for index, figure in figures {
    (column, row) = square_at(figure.at)
    squares[row * columns + column].push(index)
  }

  squares
}

fn square_at(place: Vec2) -> (Int, Int) {
  scaled = (place + field.size / 2) / sight
  (scaled.x.to_int_clamped(0, columns - 1), scaled.y.to_int_clamped(0, rows - 1))
}

fn sense_one(index: Size, figures: [Figure], squares: [List<Size>]) -> Senses {
  proved require index < figures.size and lists_all(squares, figures)
  claim result.is_touched == is_touched(index, figures)

  prove every other in figures {
    if are_touching(figures[index], other) {
      are_adjacent(square_at(figures[index].at), square_at(other.at))
    }
  } by {
    touching_is_adjacent(figures[index], other)
  }

  var senses = Senses {}
  (own_column, own_row) = square_at(figures[index].at)
  for row in max(own_row - 1, 0)..min(own_row + 2, rows) {
    invariant senses.has_searched_to(0, row, index, figures)

    for column in max(own_column - 1, 0)..min(own_column + 2, columns) {
      invariant senses.has_searched_to(column, row, index, figures)

      senses.notice_square(index, figures, squares[row * columns + column])
    }
  }

  senses
}

fn Senses.notice_square(edit self, index: Size, figures: [Figure], square: [Size]) {
  proved require index < figures.size
  claim @is_touched
    == (old @is_touched or any other in square {
      other != index and other < figures.size and are_touching(figures[index], figures[other])
    })

  for other in square {
    if other != index { @notice(figures[index], figures[other]) }
  }
}

fn Senses.notice(edit self, own: Figure, other: Figure) {
  claim @is_touched == (old @is_touched or are_touching(own, other))

  offset = other.at - own.at
  if offset.length_squared() >= sight * sight { return }

  distance = sqrt(offset.length_squared())
  if distance < reach and not own.is_airborne and not other.is_airborne { @is_touched = true }
  if 0 < distance < elbow_room {
    @crowding -= offset * ((1 - distance / elbow_room) / distance)
  }

  if other.is_gregarious {
    @band_size += 1
    @band_offset += offset
    @band_facing += other.facing
  }
}
