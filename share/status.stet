// A request is `withdrawn` by its family, and `canceled` by the center.
pub table Status | title: Str {
  waiting        | "Waiting"
  granted        | "Granted"
  declined       | "Declined"
  withdrawn      | "Withdrawn"
  canceled       | "Canceled"
}

// Whether the request holds a place, or may yet be given one.
pub fn Status.is_active(self) -> Bool { self is :waiting | :granted }
