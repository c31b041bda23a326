// How the checks judge an answer, and the time that it took.

import unix { Process }

pub type Fault = wrong(Text) | slow(Text)

pub fn check_answer(answer: Str, expected: Str) {
  if answer != expected { fail Fault.wrong("{answer}, and not {expected}") }
}

// Returns the work's processor time, which counts every core's and depends little on what else is
// running.
pub fn time_of<E>(work: fn() fails E) -> Duration {
  before = processor_time()
  work()
  processor_time() - before
}

fn processor_time() -> Duration {
  :ok(micros, _, _) = Process.resource_usage() else panic("a process can read its own usage")
  micros * 1us
}

// One run can take twice as long as the next, so a job gets this many.
pub const tries = 3

// The time that a job took, and that of the usual job which it's compared with.
pub data Times { taken: Duration, usual: Duration }

// Runs the two jobs in turns, and returns the best time of each.
pub fn best_times<E>(job: fn() fails E, usual_job: fn() fails E) -> Times {
  var best = Times { taken: 1h, usual: 1h }
  for _ in 0..tries {
    best.usual = min(best.usual, time_of(usual_job))
    best.taken = min(best.taken, time_of(job))
  }

  best
}

// A job may take `factor` times as long as the usual one, and `extra` on top.
pub data Allowance { factor: Int, extra: Duration = 0s }

fn Allowance.covers(self, times: Times) -> Bool { times.taken <= times.usual * @factor + @extra }

pub fn Allowance.check(self, name: Str, times: Times) {
  report = "{name} took {times.taken} of processor time, against a usual {times.usual}"
  if not @covers(times) { fail Fault.slow(report) }
  Console.print(report)
}

// The same, for jobs that are too many to run three times each. One that's slow is measured again
// before it fails, since the machine may have got busier. `measure` is told if it's a retry.
pub fn Allowance.check_with_retries<E>(self, name: Str, measure: fn(Bool) -> Times fails E) {
  var times = measure(false)
  for _ in 1..tries {
    if not @covers(times) { times = measure(true) }
  }

  @check(name, times)
}
