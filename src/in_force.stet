// The service that all tasks share, with the leap list that's in force.
//
// An atomic time only has a meaning under one list, so keep neither across a wait.
import ./answer { Service }
import ./smear { Schedule }

pub shared port InForce = Current { service, put_in_force, set_waiting }

pub type Current { latest: Frozen<Service> }

pub fn Current.new(take service: Service) -> Current { Current { latest: Frozen.of(service) } }

pub fn Current.service(self) -> Frozen<Service> { @latest }

// Takes the place of the list in force, and of any that waits.
pub fn Current.put_in_force(edit self, schedule: Schedule) { @set(schedule.with_waiting(none)) }

pub fn Current.set_waiting(edit self, take next: Frozen<Schedule>?) {
  @set(@latest.schedule.with_waiting(next))
}

fn Current.set(edit self, take schedule: Schedule) {
  @latest = Frozen.of(Service { schedule, policy: @latest.policy, pace: @latest.pace })
}
