// Samples the date for the local clock once a second, so that its jumps and lapses are noticed.
import tasks
import ./clocks
import ./in_force { InForce }
import ./lapse_log
import ./local_clock { Machine }

// Returns when it's canceled.
pub fn watch() {
  while tasks.sleep(1s) is :woke {
    service = InForce.service()
    now = clocks.sample()
    Machine.observe(service.schedule, now)
    lapse_log.log_if_new(service.schedule, Machine.read(service.schedule, now))
  }
}
