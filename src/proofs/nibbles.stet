// A spot as the batch engine holds it, with a column and a row from 0 to 15.
part of rules

// A spot's position in reading order.
pub spec fn Spot.order(self) -> Int { 16 * @row + @column }

// A robot that's standing is on the platform, and one that has fallen is in row 15.
pub spec fn Spot.is_standing(self) -> Bool { @row != 15 }
pub spec fn Spot.is_valid(self) -> Bool { @row == 15 or (@column < 11 and @row < 11) }
pub spec fn Spot.is_within(self, last: Int) -> Bool { 0 <= @column <= last and 0 <= @row <= last }

// What four bits hold of a number from -16 to 31.
pub spec fn wrapped(number: Int) -> Int {
  if number < 0 { number + 16 } else if number >= 16 { number - 16 } else { number }
}

pub spec fn Spot.wrapped(self) -> Spot { Spot { column: wrapped(@column), row: wrapped(@row) } }

pub spec fn Spot.from_next_corner(self) -> Spot {
  Spot { column: wrapped(@column - 1), row: wrapped(@row - 1) }
}

pub spec fn Spot.leads_to(self, other: Spot, across: Int, down: Int) -> Bool {
  wrapped(@column + across) == other.column and wrapped(@row + down) == other.row
}
