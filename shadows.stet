// Turns the rows of a city's height map into minutes of sunlight. Make a `Mapper`, and push the
// rows to it in order, starting from the sunward side.

import ./front { Front }
import ./row { Light, Row }
import ./sun { Sun, max_minutes }

// Why a Mapper couldn't be made.
pub type SetupError = more_than_a_year

SetupError is Shown {
  fn text(self) -> Text {
    match self {
      :more_than_a_year => "the suns' minutes add up to more than a year"
    }
  }
}

// Why a row was refused.
pub type RowError = wrong_width(expected: Size) | change_without_proposal(column: Size)

RowError is Shown {
  fn text(self) -> Text {
    match self {
      :wrong_width(expected) => "each of a row's lists needs {expected} items"
      :change_without_proposal(column) => "column {column} changes height, but has no proposal"
    }
  }
}

// One sweep over a map. Its memory depends on the map's width, and not on the number of rows.
pub type Mapper { width: Size, fronts: List<Front>, rows_done: Size = 0 }
  claim every front in @fronts { front.width == @width }

// Begins a sweep over a map that's `width` cells wide. Nothing outside the map casts a shadow.
export fn Mapper.new(width: Size, suns: [Sun]) -> Mapper fails SetupError {
  if suns.sum(sun => Int(sun.minutes)) > max_minutes { fail :more_than_a_year }

  Mapper { width, fronts: suns.map(sun => Front(sun, width)) }
}

// Takes the next row, and returns its sunlight. A row that's refused changes nothing.
export fn Mapper.push(edit self, row: Row) -> Light fails RowError {
  if not row.has_width(@width) { fail :wrong_width(expected: @width) }
  if row.find_unowned_change() is some(column) { fail :change_without_proposal(column: column) }

  var light = Light.dark(@width)
  for edit front in @fronts {
    front.advance(row, @rows_done)
    front.add_light(row, edit light)
  }

  @rows_done += 1
  light
}
