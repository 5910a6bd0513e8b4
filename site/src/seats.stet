// A drawing of a room on one day. It has a dot for each place, in a group for each teacher.
import ../../share/occupancy { Occupancy }

type Seat = regular | over | free | unstaffed

fn seat_at(position: Int, room: Occupancy) -> Seat {
  is_staffed = position < room.places()
  if position < room.children {
    return if is_staffed { :regular } else { :over }
  }

  if is_staffed { :free } else { :unstaffed }
}

pub view Seats(room: Occupancy) {
  live total = max(room.max_size, room.children)

  <span class="seats" role="img" aria-label="{room.children} of {room.places()} places taken">
    for teacher in 0..@total.ceil_div(room.per_teacher) {
      first = teacher * room.per_teacher
      <span class="seat-group" class.staffed={teacher < room.teachers}>
        for position in first..min(first + room.per_teacher, @total) {
          <span class="seat seat-{seat_at(position, room).name}"></span>
        }
      </span>
    }
  </span>
}

// Such as "7 of 8".
pub view Headcount(room: Occupancy) {
  <span class="headcount" class.danger={not room.is_within_limits()}>
    <strong>"{room.children}"</strong>
    " of {room.places()}"
  </span>
}
