import widgets/toasts
import widgets/tooltips
import ./office
import ./rules/assessment { Assessment }
import ./views/diagram { Diagram }

view Page() {
  <main>
    if office.permits.last() is some(shown) {
      <Diagram
        assessed={Assessment(shown, office.book.approved)}
        hour={shown.plan.booking.period.start}
        serviced={shown.plan.equipment}
        is_editable={true}
        on.flip={office.set_breaker(
          shown.number,
          value,
          not shown.plan.booking.breakers.has(value),
        )}
      />
    }
  </main>
  <toasts.ToastList/>
  <tooltips.Tooltips/>
}
