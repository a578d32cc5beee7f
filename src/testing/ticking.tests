// Each look at this clock takes a millisecond.
pub data TickingClock { time: MonotonicTime }

pub TickingClock is Clock {
  forward now, monotonic_micros

  fn monotonic(edit self) -> MonotonicTime {
    @time += 1ms
    @time
  }
}
