// The places in the wall. Courses of five and four alternate, so that pieces overlap by half:
//
//     a3  c3  e3  g3  i3        9  10  11  12  13
//       b2  d2  f2  h2            5   6   7   8
//     a1  c1  e1  g1  i1        0   1   2   3   4

// A column is half a piece wide.
pub const column_count = 9

// This makes seven courses, which is room for a whole set.
pub const place_count = 32

pub type Place = Int where 0 <= it < place_count

pub const all: List<Place> = List.filled_by(place_count, place => Place(place))

// The course on the ground is number 1.
pub fn course(place: Place) -> Int { 2 * place / column_count + 1 }

pub fn column(place: Place) -> Int { 2 * place % column_count }

pub fn rests_on(upper: Place, lower: Place) -> Bool {
  claim result
    == (course(upper) == course(lower) + 1 and (column(upper) - column(lower)).abs() == 1)

  (lower == upper - 5 and column(upper) > 0)
    or (lower == upper - 4 and column(upper) < column_count - 1)
}

pub fn touches(a: Place, b: Place) -> Bool {
  // They're side by side in one course, or they overlap by half in neighboring ones.
  spec gap = ((course(a) - course(b)).abs(), (column(a) - column(b)).abs())
  claim result == (gap == (0, 2) or gap == (1, 1))

  rests_on(a, b) or rests_on(b, a) or ((a - b).abs() == 1 and course(a) == course(b))
}

pub fn name(place: Place) -> Text { "{Char(u8('a' + column(place)))}{course(place)}" }

pub fn parse(word: Str) -> Place? { all.first_where(place => name(place) == word) }
