// The rule for which of your moves can be taken back.
import ./day { Day, Event, Move }
import ./tracking

// A move of yours that can be taken back, and the day as it stood before it.
pub data Slip { move: Move, earlier: Day }

// What there is to take back, once this move and any rivals' turns have led from `earlier` to
// `today`.
pub fn slip_after(move: Move, take earlier: Day, today: Day) -> Slip? {
  require earlier.history.size <= today.history.size

  // Only this move can be taken back, to the day just as it stood. Whether it can goes by what the
  // whole table saw.
  claim if today.phase() is :over
      or today.caller != earlier.caller
      or shows_new_cloud(today.history[earlier.history.size..], earlier.history) {
    result is none
  } else {
    result is some(slip) and slip.move == move and identical(slip.earlier, earlier)
  }

  if is_final(earlier, today) { none } else { Slip { move, earlier } }
}

// A scored day is final, and so is a call. And a cloud that you've seen never goes back into
// hiding, since you'd then know some of the pouch or of a rival's hand.
fn is_final(earlier: Day, today: Day) -> Bool {
  since = today.history[earlier.history.size..]
  today.phase() is :over
    or today.caller != earlier.caller
    or shows_new_cloud(since, earlier.history)
}

// Whether these events, of at most one turn for each giant, showed you a cloud that had been
// hidden: one that you drew, or one that a rival dropped and wasn't known to hold.
fn shows_new_cloud(events: [Event], earlier: [Event]) -> Bool {
  events.any(event => match event {
    :drew(seat) => seat is :you
    :dropped(seat, cloud) =>
      seat is not :you and not tracking.tells_of(earlier, seat).held.has(cloud)
    else => false
  })
}

// Taking this move back would hide no cloud that you've just seen for the first time. You haven't
// drawn, and any cloud that a rival has dropped since is one that it had taken in the open.
pub spec fn hides_nothing(move: Move, earlier: Day, today: Day) -> Bool {
  require earlier.history.size <= today.history.size

  move is not :draw and every event in today.history[earlier.history.size..] {
    if event is :dropped(seat, cloud) and seat is not :you {
      earlier.history.has(:took(seat, cloud))
    }
  }
}
