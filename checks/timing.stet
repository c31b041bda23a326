// Processor time, which counts every core's and depends little on what else is running.

import unix { Process }

pub fn processor_micros() -> Int {
  :ok(user, _, _) = Process.resource_usage() else panic("a process can read its own usage")
  user
}
