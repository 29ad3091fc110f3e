// Crews that may still be at work with no lock on, since the engineer said yes to undoing their
// hand-back and it didn't happen. Only this tab knows, as the cause may be that nothing can be
// saved.
import ./store

// The numbers of those crews' permits.
var doubted: List<Int> = []

pub live crews_not_clear =
  store.work_on_site.permits.filter(it => it.is_handed_back() and @doubted.has(it.number))

// There's nothing to doubt if the undoing failed because another tab had made it first.
pub fn raise(number: Int) {
  if store.work_on_site.permits.any(it => it.number == number and it.is_handed_back()) {
    @doubted.push(number)
  }
}

pub fn confirm_crew_clear(number: Int) { @doubted.retain(it => it != number) }

// A doubt is about one hand-back. Once that's undone, or the register is started over, the number
// is dropped, so that the permit's next hand-back isn't doubted too.
task drop_settled_doubts {
  restart on @crews_not_clear

  @doubted = @crews_not_clear.map(it => it.number)
}
