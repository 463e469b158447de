// What the timed scripts share. They run side by side, so they go by processor time.

import unix

pub fn time<E>(work: fn() fails E) -> Duration fails E {
  started = time_so_far()
  work()
  time_so_far() - started
}

// A busy machine can spoil one try.
pub fn quickest<E>(work: fn() fails E) -> Duration fails E {
  min(time(work), min(time(work), time(work)))
}

fn time_so_far() -> Duration {
  :ok(user, system, _) = Process.resource_usage() else panic("a process can be measured")
  1us * (user + system)
}

pub fn check(holds: Bool, expected: Str) {
  if holds { return }
  Console.print("expected that {expected}")
  panic("a check failed")
}
