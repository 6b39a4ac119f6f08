// A simulated sleep is rounded up to a millisecond, so the tests move this clock themselves.
pub port Stopwatch {
  now() -> MonotonicTime
  advance(time: Duration)
}

pub data FakeStopwatch { time: MonotonicTime = MonotonicTime.distant_past() }

pub FakeStopwatch is Stopwatch {
  fn now(self) -> MonotonicTime { @time }
  fn advance(edit self, time: Duration) { @time += time }
}
