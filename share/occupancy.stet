// How full a room is on one day, and whether another child fits. The server decides with this, and
// the page draws it.

pub type RoomSize = Int where 1 <= it <= 60, "Enter a size from 1 to 60."
pub type Ratio = Int where 1 <= it <= 30, "Enter a number from 1 to 30."

// A day can have up to twice the usual limit, once its extra teachers are counted.
pub type UsualTeachers = Int where 0 <= it <= 60, "Enter 0 to 60."
pub type TeacherCount = Int where 0 <= it <= 120

pub type Fit = fits | needs_teacher | no_space

pub data Occupancy { children: Int, teachers: TeacherCount, per_teacher: Ratio, max_size: RoomSize }

// The two limits, as the specification words them.
pub fn Occupancy.is_within_limits(self) -> Bool {
  @children <= @max_size and @children <= @teachers * @per_teacher
}

// How many children the room can take with the teachers that it has.
pub fn Occupancy.places(self) -> Int {
  claim @is_within_limits() == (@children <= result)

  min(@max_size, @teachers * @per_teacher)
}

// What it would take to add one more child.
pub fn Occupancy.fit(self) -> Fit {
  claim (result is :fits) == holds(self, @children + 1, @teachers)
  claim (result is :no_space) == not holds(self, @children + 1, @teachers + 1)

  if @children < @places() {
    :fits
  } else if @children < min(@max_size, (@teachers + 1) * @per_teacher) {
    :needs_teacher
  } else {
    :no_space
  }
}

pub fn Occupancy.can_spare_teacher(self) -> Bool {
  claim result == (@teachers > 0 and holds(self, @children, @teachers - 1))

  @teachers > 0 and Occupancy { ..self, teachers: @teachers - 1 }.is_within_limits()
}

pub fn Occupancy.plus(self, children: Int) -> Occupancy {
  Occupancy { ..self, children: @children + children }
}

spec fn holds(room: Occupancy, children: Int, teachers: Int) -> Bool {
  not (children > room.max_size or children > teachers * room.per_teacher)
}
