// A drawing of a room on one day. It has a dot for each place, in a group for each teacher.
import ../../share/occupancy { Occupancy }

pub table Seat | meaning: Str {
  regular      | "Regular"
  extra        | "Extra day"
  over         | "Over the limit"
  ahead        | "Older request"
  asking       | "This child"
  free         | "Free"
  unstaffed    | "Needs a teacher"
}

// `extras` of the room's children have been granted the day. After them come the `ahead` older
// requests, and then the child who is asking.
pub view Seats(room: Occupancy, extras: Int = 0, ahead: Int = 0, is_asking: Bool = false) {
  live wanted = room.children + ahead + if is_asking { 1 } else { 0 }

  fn seat_at(position: Int) -> Seat {
    is_staffed = position < room.places()
    if position >= @wanted {
      return if is_staffed { :free } else { :unstaffed }
    }

    if position >= room.children + ahead { return :asking }
    if position >= room.children { return :ahead }
    if not is_staffed { return :over }
    if position >= room.children - extras { :extra } else { :regular }
  }

  <span class="seats" role="img" aria-label="{room.children} of {room.places()} places taken">
    for teacher in 0..room.max_size.ceil_div(room.per_teacher) {
      first = teacher * room.per_teacher
      <span class="seat-group" class.staffed={teacher < room.teachers}>
        for position in first..min(first + room.per_teacher, room.max_size) {
          <Dot seat={seat_at(position)}/>
        }
      </span>
    }
    if @wanted > room.max_size {
      <span class="seat-group outside">
        for position in room.max_size..@wanted { <Dot seat={seat_at(position)}/> }
      </span>
    }
  </span>
}

view Dot(seat: Seat) { <span class="seat seat-{seat.name}"></span> }

pub view Legend(shown: List<Seat>) {
  <p class="legend">
    for seat in shown key seat { <span><Dot seat={seat}/>{seat.meaning}</span> }
    <span>"Each group is one teacher's."</span>
  </p>
}

// Such as "7 of 8".
pub view Headcount(room: Occupancy) {
  <span class="headcount" class.danger={not room.is_within_limits()}>
    <strong>"{room.children}"</strong>
    " of {room.places()}"
  </span>
}
