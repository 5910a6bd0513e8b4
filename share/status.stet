// A request is `withdrawn` by its family, and `canceled` by the center.
pub type Status = waiting | granted | declined | withdrawn | canceled

// Whether the request holds a place, or may yet be given one.
pub fn Status.is_active(self) -> Bool { self is :waiting | :granted }
