// The three giants, in the order that they play and that clouds drift.

pub table Seat | title: Str {
  you          | "You"
  grom         | "Grom"
  hulda        | "Hulda"
}

pub table downwind(seat: Seat) -> Seat {
  :you   => :grom
  :grom  => :hulda
  :hulda => :you
}

// The seat that is this many steps downwind.
pub fn after(seat: Seat, steps: Size) -> Seat {
  claim Int(result) == (Int(seat) + steps) % 3

  match steps % 3 {
    0 => seat
    1 => downwind(seat)
    else => downwind(downwind(seat))
  }
}
