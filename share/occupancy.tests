fn room_for_ten(children: Int, teachers: TeacherCount) -> Occupancy {
  Occupancy { children, teachers, per_teacher: 4, max_size: 10 }
}

test "a child fits until the teachers or the room run out" {
  expect room_for_ten(7, 2).fit() == :fits
  expect room_for_ten(8, 2).fit() == :needs_teacher
  expect room_for_ten(9, 3).fit() == :fits
  expect room_for_ten(10, 3).fit() == :no_space
}

test "one more teacher opens an empty room, but doesn't rescue one that's two short" {
  expect room_for_ten(0, 0).fit() == :needs_teacher
  expect room_for_ten(8, 1).fit() == :no_space
}
