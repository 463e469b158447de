// What the scripts share. They run side by side, so they go by processor time and not by the clock.
// Each fails through `check`.

import exec
import unix

const max_tries = 3  // A busy machine can spoil one.

pub fn time<E>(work: fn() fails E) -> Duration fails E {
  started = time_so_far()
  work()
  time_so_far() - started
}

// Returns what each try gave.
pub fn tries<T: Owned, E>(work: fn() -> T fails E) -> List<T> fails E {
  List.filled_by(max_tries, _ => work())
}

pub fn quickest<E>(work: fn() fails E) -> Duration fails E { least(tries(() => time(work))) }

pub fn least(times: [Duration]) -> Duration { times.min() else panic("there's always a try") }

pub fn time_so_far() -> Duration {
  :ok(user, system, _) = Process.resource_usage() else panic("a process can be measured")
  1us * (user + system)
}

// The most memory that this process has had, in bytes.
pub fn peak_memory() -> Int {
  :ok(_, _, bytes) = Process.resource_usage() else panic("a process can be measured")
  bytes
}

// Builds a script as a user's program would be, and returns its path. As `stet test` builds it, it
// takes twice the time and more memory.
pub fn optimized(script: Str) -> Text {
  program = "tmp/{script}"
  _ = exec.output(exec.any_program("stet", ["build", "test/{script}.stet", "-o", program]))
  program
}

// The path of this script, as `stet test` built it.
pub fn this_program() -> Text {
  :ok(program) = Process.program_path() else panic("this program has a file")
  "{program}"
}

// Runs a program, so that its peak memory is for one case. Returns the numbers that it prints.
pub fn in_own_process(program: Str, args: [Text]) -> List<Int> {
  output = exec.output(exec.any_program(program, args), timeout: 5m)
  output.words().map(word => word.to_int() else panic("a run only prints numbers"))
}

pub fn check(holds: Bool, expected: Str) {
  if holds { return }
  Console.print("expected that {expected}")
  panic("a check failed")
}

pub fn check_in_some_try<E>(expected: Str, holds: fn() -> Bool fails E) fails E {
  for _ in 0..max_tries {
    if holds() { return }
  }

  check(false, expected)
}
