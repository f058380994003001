// The service that all tasks share, with the leap list that's in force.
//
// An atomic time only has a meaning under one list, so keep neither across a wait.
import ./answer { Service }

pub shared port InForce = Current { service }

pub type Current { latest: Frozen<Service> }

pub fn Current.new(take service: Service) -> Current { Current { latest: Frozen.of(service) } }

pub fn Current.service(self) -> Frozen<Service> { @latest }
