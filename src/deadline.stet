// The time by which a search has to stop.

pub type Deadline { at: MonotonicTime }

pub fn Deadline.after(limit: Duration) -> Deadline { Deadline { at: Clock.monotonic() + limit } }

pub fn Deadline.has_passed(self) -> Bool { Clock.monotonic() >= @at }
