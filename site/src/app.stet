// The frame of the page. Its screens differ only in their query strings, so any file host will do.
import icons { Icon }
import router
import widgets/dialog
import widgets/toasts
import widgets/tooltips
import ./doubts
import ./office
import ./rules/assessment { count_outages }
import ./rules/register { Register }
import ./rules/schedule { Schedule }
import ./samples { sample_register }
import ./store
import ./unreadable
import ./views/decision
import ./views/overdue_notice { OverdueNotice }
import ./views/permit_screen { PermitScreen }
import ./views/register_screen { RegisterScreen }
import ./views/unreadable_notice { UnreadableNotice }

// Nothing is deleted, and no approval is revoked, without a yes.
claim before office.discard(_) { dialog.confirm returned true }
claim before office.revoke(_) { dialog.confirm returned true }
claim before office.reset(_) { dialog.confirm returned true }
claim before unreadable.delete() { dialog.confirm returned true }

// These hold for a new control, or a new method of the register, that goes round the office.
claim before Register.discard(_, _) { dialog.confirm returned true }
claim before Register.revoke(_, _, _) { dialog.confirm returned true }
claim before Schedule.remove(_, _) { dialog.confirm returned true }

// No work is started, handed back or closed, and no closing is undone, without a yes.
claim before office.take_step(_, _, _, _) { dialog.confirm returned true }
claim before Register.start(_, _, _) { dialog.confirm returned true }
claim before Register.hand_back(_, _, _) { dialog.confirm returned true }
claim before Register.close_unused(_, _, _) { dialog.confirm returned true }
claim before Register.undo_closing(_, _, _) { dialog.confirm returned true }
claim before Schedule.advance(_, _, _, _) { dialog.confirm returned true }
claim before Schedule.with_undone(_, _, _, _) { dialog.confirm returned true }

// After an undoing has failed, a crew isn't taken to be clear without a yes.
claim before doubts.confirm_crew_clear(_) { dialog.confirm returned true }

// An outage is never approved without a yes.
claim before office.approve(number, _, reviewed) {
  count_outages(reviewed, number) returned 0 or dialog.confirm returned true
}

// Only the samples are approved any other way.
claim never uses Register.approve except [office.approve, sample_register]

// No other code can write to the storage, and so none can save over the register. Apart from the
// first three, each of these leaves the approved work in it.
claim never uses Storage.set except [
  office.revoke, office.reset, unreadable.delete,
  office.begin, office.revise, office.discard, office.acknowledge, office.withdraw_acknowledgment,
  office.finish, office.reopen, office.approve, office.take_step, decision.keep_reason,
]

// The register is saved only by the first three of these, which refuse in a tab that's behind.
claim never uses Storage.set except [
  store.save_edit,
  store.save_decision,
  office.reset,
  unreadable.delete,
  decision.keep_reason,
]

fn begin_request() {
  if office.begin() is some(number) { router.push("/?number={number}") }
}

view Frame(children: view()) {
  live waiting = store.permits.count(it => it.stage == :submitted)

  <div class="shell">
    <header>
      <a class="brand" href="/"><Icon name={icons.zap}/>"Cloonmore Data Center"</a>
      <nav>
        <a href="/?all=true" aria-current={if router.query("all") is not none { "page" }}>
          <Icon name={icons.clipboard_list}/>
          "All permits"
          if @waiting > 0 { <span class="badge warning">" {@waiting} to review"</span> }
        </a>
      </nav>
      <button type="button" class="screen-only" on.click={begin_request()}>
        <Icon name={icons.plus}/>"New request"
      </button>
    </header>
    if store.is_unreadable or unreadable.is_set_aside { <UnreadableNotice/> }
    <OverdueNotice/>
    children()
  </div>
  <dialog.ConfirmDialog/>
  <toasts.ToastList/>
  <tooltips.Tooltips/>
}

view Page(number: Int? = none, all: Bool = false) at "/" in Frame {
  task open_newest {
    run while number is none and not all

    match store.permits.last() {
      some(newest) => router.replace("/?number={newest.number}")
      none => router.replace("/?all=true")
    }
  }

  if all {
    <RegisterScreen/>
  } else if store.permits.first_where(it => it.number == number) is some(shown) {
    <PermitScreen key={shown.number} shown={shown}/>
  } else if number is not none {
    <main class="flow narrow">
      <h1>"There's no such permit"</h1>
      <p>"It may have been discarded. " <a href="/?all=true">"See all permits"</a></p>
    </main>
  }
}
