// The frame of the page. Its screens differ only in their query strings, so any file host will do.
import icons { Icon }
import router
import widgets/dialog
import widgets/toasts
import widgets/tooltips
import ./office
import ./views/permit_screen { PermitScreen }

view Frame(children: view()) {
  <div class="shell">
    <header>
      <a class="brand" href="/"><Icon name={icons.zap}/>"Cloonmore Data Center"</a>
    </header>
    children()
  </div>
  <dialog.ConfirmDialog/>
  <toasts.ToastList/>
  <tooltips.Tooltips/>
}

view Page(number: Int? = none) at "/" in Frame {
  task open_newest {
    run while number is none

    if office.permits.last() is some(newest) { router.replace("/?number={newest.number}") }
  }

  if office.permits.first_where(it => it.number == number) is some(shown) {
    <PermitScreen key={shown.number} shown={shown}/>
  }
}
