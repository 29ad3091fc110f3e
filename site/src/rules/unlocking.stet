// What to do with each breaker of a permit that has been handed back. Closing one too soon would
// put power on equipment that another crew is working on.
import ./locks { holders_of, is_held, is_locked }
import ./permit { Permit }
import ./plant { Breaker }
import ./schedule { Schedule }

// Each but the first is a reason to leave the breaker open. The numbers are those of permits.
pub type Advice =
  | free_to_close
  | locked(holders: List<Int>)
  | crew_not_clear(numbers: List<Int>)
  | locks_unknown

// `not_clear` has the permits whose crews may be at work with no lock on. `has_unreadable` is true
// if there are saved permits that couldn't be read, whose locks aren't in `approved`.
pub fn advice_on(
  breaker: Breaker,
  approved: Schedule,
  not_clear: [Permit],
  has_unreadable: Bool,
) -> Advice {
  claim (result == :free_to_close)
    == (not is_locked(breaker, approved)
      and not has_unreadable
      and every it in not_clear { not it.plan.booking.breakers.has(breaker) })

  // A lock comes before any other reason, and every permit that has one is named.
  claim (result is :locked(_)) == is_locked(breaker, approved)
  claim if result is :locked(named) {
    every number: Int { named.has(number) == is_held(breaker, number, approved) }
  }

  holders = holders_of([breaker], approved)
  if not holders.is_empty() { return :locked(holders) }
  crews = not_clear.filter(it => it.plan.booking.breakers.has(breaker))
  if not crews.is_empty() { return :crew_not_clear(crews.map(it => it.number)) }
  if has_unreadable { :locks_unknown } else { :free_to_close }
}

// Some crew is known to be relying on the breaker.
pub fn Advice.is_relied_on(self) -> Bool { self is :locked(_) | :crew_not_clear(_) }
