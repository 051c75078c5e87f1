// A tunnel's reservation. Its fields can change only in this module, which uses no ports.
import server/store
import ./policy { Kbps, Policy }

pub type Reservation { pub readonly policy: Policy, pub readonly kbps: Kbps }
  claim @policy.min_kbps <= @kbps <= @policy.max_kbps
  claim @kbps % @policy.step_kbps == 0

pub Reservation is store.Row, Equal

pub fn Reservation.new(policy: Policy) -> Reservation {
  Reservation { policy, kbps: policy.lowest() }
}
