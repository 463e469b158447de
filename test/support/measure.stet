// What the timed scripts share. They run side by side, so they go by processor time.

import exec
import unix

pub fn time<E>(work: fn() fails E) -> Duration fails E {
  started = time_so_far()
  work()
  time_so_far() - started
}

// A busy machine can spoil one try.
pub fn quickest<E>(work: fn() fails E) -> Duration fails E {
  min(time(work), min(time(work), time(work)))
}

fn time_so_far() -> Duration {
  :ok(user, system, _) = Process.resource_usage() else panic("a process can be measured")
  1us * (user + system)
}

// The most memory that this process has had, in bytes.
pub fn peak_memory() -> Int {
  :ok(_, _, bytes) = Process.resource_usage() else panic("a process can be measured")
  bytes
}

// Builds a script as a user's program would be, and returns its path. As `stet test` builds it, it
// takes twice the time and more memory.
pub fn optimized(script: Str) -> Text {
  program = "tmp/{script}"
  _ = exec.output(exec.any_program("stet", ["build", "test/{script}.stet", "-o", program]))
  program
}

// Runs a program, so that its peak memory is for one case. Returns the numbers that it prints.
pub fn in_own_process(program: Str, args: [Text]) -> List<Int> {
  output = exec.output(exec.any_program(program, args), timeout: 5m)
  output.words().map(word => word.to_int() else panic("a run only prints numbers"))
}

pub fn check(holds: Bool, expected: Str) {
  if holds { return }
  Console.print("expected that {expected}")
  panic("a check failed")
}
