// The service that all tasks share, with the leap list that's in force.
//
// An atomic time only has a meaning under one list, so keep neither across a wait.
import ./answer { Service }
import ./smear { Schedule }

pub shared port InForce = Current { service, replace_list }

pub type Current { latest: Frozen<Service> }

pub fn Current.new(take service: Service) -> Current { Current { latest: Frozen.of(service) } }

pub fn Current.service(self) -> Frozen<Service> { @latest }

pub fn Current.replace_list(edit self, take schedule: Schedule) {
  @latest = Frozen.of(Service { schedule, policy: @latest.policy, pace: @latest.pace })
}
