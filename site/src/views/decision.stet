// What can be done with a finished permit, and the notice on one that has come back.
import icons { Icon }
import storage
import unicode
import widgets/dialog
import ../clock
import ../irish_time
import ../office
import ../rules/assessment { count_outages }
import ../rules/permit { Permit, Setback, Signoff }
import ../store
import ../wording { breaker_tags, reference, references }
import ./required { EngineerField, require_engineer, require_field }

pub view Review(request: Permit) {
  var engineer = ""

  // The engineer may look at other permits before sending this one back.
  live reason = storage.slot("reason-{request.number}", "", area: :session)

  fn approve() {
    if not require_engineer(@engineer) { return }
    confirm_approval(request.number, @engineer)
  }

  fn send_back() {
    if not require_engineer(@engineer) { return }
    if not require_field(@reason.value, "reason", "Tell the contractor what to change.") { return }
    setback = Setback.sent_back(unicode.trim(@engineer), unicode.trim(@reason.value))
    if office.reopen(request.number, setback) { keep_reason(@reason, "") }
  }

  <section class="card stack screen-only" aria-label="Site engineer's review">
    <Rivals request={request}/>
    <p>"Read the " <a href="#hourly">"exposures by hour"</a> ", and then decide."</p>
    <div class="fields">
      <EngineerField name={edit @engineer}/>
      <label>
        "Reason, if sending back"
        <input id="reason" value={@reason.value} on.input={keep_reason(@reason, value)}/>
      </label>
    </div>
    <div class="row">
      <button type="button" class="primary" on.click={approve()}>"Approve"</button>
      <button type="button" on.click={send_back()}>"Send back"</button>
      <button type="button" class="ghost end" on.click={office.reopen(request.number, none)}>
        "Reopen to edit"
      </button>
    </div>
  </section>
}

fn keep_reason(reason: storage.slot<Text>, text: Str) { reason.set(text) }

action confirm_approval(number: Int, engineer: Text) {
  skip if running

  // Another tab may change the request, or approve other work, while the question is open.
  reviewed = copy store.book
  racks_without_power = count_outages(reviewed, number)
  if racks_without_power > 0 {
    racks = racks_without_power.with_noun("rack", "racks")
    question = "Approve work during which {racks} will lose power?"
    is_sure = await dialog.confirm(question, accept: "Approve the outage", is_destructive: true)
    if not is_sure { return }
  }

  office.approve(number, engineer, reviewed)
}

view Rivals(request: Permit) {
  waiting = store.permits.filter(it => it.stage == :submitted and it.number != request.number)
  rivals = waiting.filter(it => it.plan.booking.period.overlaps(request.plan.booking.period))

  if not rivals.is_empty() {
    <p id="rivals" class="warning">
      "Also awaiting review in these hours: {references(rivals.map(it => it.number))}. "
      "Approving this permit sends back any whose exposure it grows."
    </p>
  }
}

action confirm_revoking(number: Int) {
  skip if running

  question = "Revoke {reference(number)}?"
  detail = "It becomes a draft, and no longer counts in other permits' hours."
  is_sure = await dialog.confirm(question, detail: detail, accept: "Revoke", is_destructive: true)
  if is_sure { office.revoke(number) }
}

pub view Approval(approved: Permit, engineer: Str) {
  <div class="callout is-safe">
    <strong><Icon name={icons.badge_check}/>"Approved by {engineer}"</strong>
    for i, step in approved.steps key i {
      <Signed step={step.act.label} signoff={step.signoff}/>
    }
    <Revoking approved={approved}/>
  </div>
}

view Revoking(approved: Permit) {
  booking = approved.plan.booking

  if approved.is_closed() {
    <p id="irrevocable">
      "It can't be revoked, as it has been closed. "
      "It counts until {irish_time.day_and_clock(approved.counted_period().end())}."
    </p>
  } else if approved.holds_locks() {
    <p id="irrevocable">"It can't be revoked, as it has been started."</p>
  } else if not approved.steps.is_empty() {
    <p id="irrevocable">"It can't be revoked, as it has been closed before."</p>
  } else if booking.period.end() <= clock.now {
    <p id="irrevocable">"It can't be revoked, as its work period has ended."</p>
  } else if booking.period.start <= clock.now {
    <p id="irrevocable">
      "It can't be revoked, as its work period has begun and {breaker_tags(booking.breakers)} may be open. "
      "It counts for all its hours, unless it's closed."
    </p>
  } else {
    <p>"Every request that shares its hours is judged together with it."</p>
    <button type="button" class="small screen-only" on.click={confirm_revoking(approved.number)}>
      "Revoke approval"
    </button>
  }
}

view Signed(step: Str, signoff: Signoff) {
  <p class="signoff">"{step} by {signoff.name} on {irish_time.to_the_minute(signoff.at)}."</p>
}

pub view SetbackNotice(setback: Setback) {
  <p id="setback" class="callout is-warning">
    match setback {
      :sent_back(engineer, reason) => "{engineer} sent this back: {reason}"
      :overtaken => "This came back because other work was approved in its hours, or had its closing undone, and its exposure grew."
      :revoked => "This permit's approval was revoked."
    }
  </p>
}
