// A finished permit, as the site engineer reads it.
import ../rules/assessment { Assessment }
import ../rules/exposure { affected_customers }
import ../rules/findings { totals_of }
import ../rules/permit { Permit }
import ../rules/plant { Customer }
import ../wording { breaker_tags, period_text }
import ./overlaps { Overlaps }

pub view Summary(shown: Permit, assessed: Assessment) {
  totals = totals_of(assessed.hourly)
  job = shown.plan.job
  affected = affected_customers(assessed.exposures)

  <dl class="totals">
    <div class.danger={totals.racks_without_power > 0}>
      <dt>"Racks that lose power"</dt><dd>"{totals.racks_without_power}"</dd>
    </div>
    <div><dt>"Others that lose backup"</dt><dd>"{totals.racks_without_backup}"</dd></div>
    <div><dt>"Customers affected"</dt><dd>"{totals.customers}"</dd></div>
    <div><dt>"Hours with exposure"</dt><dd>"{totals.hours}"</dd></div>
  </dl>
  <dl id="facts" class="facts">
    <dt>"Work"</dt><dd>{job.title}</dd>
    <dt>"Equipment"</dt>
    <dd>
      "{shown.plan.equipment?.label else ""}, isolated with {breaker_tags(assessed.own.breakers)} open"
    </dd>
    <dt>"Period"</dt><dd>{period_text(shown.plan.booking.period)}</dd>
    <dt>"Company"</dt><dd>{job.company}</dd>
    <dt>"Crew"</dt>
    <dd>
      <ol>
        <li>"{job.lead} (in charge)"</li>
        for i, name in job.crew key i { <li>{name}</li> }
      </ol>
    </dd>
  </dl>
  <Overlaps assessed={assessed}/>
  <dl id="signers" class="facts">
    for customer in Customer.all {
      // A closed permit keeps the acknowledgments for hours that it no longer counts.
      is_on_record = shown.is_closed() and shown.signatures.standing.has(customer)
      if not affected.has(customer) and not is_on_record { continue }
      <dt>{customer.label}</dt><dd>{who_accepted(customer, shown, assessed)}</dd>
    }
  </dl>
}

// Work that's approved after this permit can add to its exposures, and is signed for on its own
// permit. Once a closing has been undone, the permit that was signed for may be the earlier one.
fn who_accepted(customer: Customer, shown: Permit, assessed: Assessment) -> Text {
  elsewhere = if shown.has_undoing() or assessed.overlapping.any(it => it.has_undoing()) {
    "another permit"
  } else {
    "a permit approved later"
  }

  signed = shown.signatures.standing.get(customer) else return "Acknowledged on {elsewhere}"
  rest = if signed.is_outgrown(customer, assessed.exposures) {
    ", and the overlap on {elsewhere}"
  } else {
    ""
  }

  "Acknowledged by {signed.signer}{rest}"
}
