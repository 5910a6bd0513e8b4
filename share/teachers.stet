// How many teachers a room has on each day of a usual week.
import ./days { Weekday }
import ./occupancy { UsualTeachers }

pub data Teachers {
  monday: UsualTeachers,
  tuesday: UsualTeachers,
  wednesday: UsualTeachers,
  thursday: UsualTeachers,
  friday: UsualTeachers,
}

pub fn Teachers.every_day(count: UsualTeachers) -> Teachers {
  Teachers { monday: count, tuesday: count, wednesday: count, thursday: count, friday: count }
}

pub fn Teachers.on(self, weekday: Weekday) -> UsualTeachers {
  match weekday {
    :monday => @monday
    :tuesday => @tuesday
    :wednesday => @wednesday
    :thursday => @thursday
    :friday => @friday
  }
}
