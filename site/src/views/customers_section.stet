// A section for each affected customer, in which they read their exposure and acknowledge it.
import icons { Icon }
import unicode
import ../irish_time
import ../office
import ../rules/assessment { Assessment }
import ../rules/exposure { affected_customers, of_customer }
import ../rules/findings { Finding, stretches_for }
import ../rules/permit { Permit }
import ../rules/plant { Customer }
import ../rules/signatures { Acknowledgment }
import ../wording { rack_numbers }
import ./section { Section }

pub view CustomersSection(draft: Permit, assessed: Assessment) {
  affected = affected_customers(assessed.exposures)
  signed = affected.count(it => draft.signatures.standing.has(it))

  <Section
    position={4}
    title="Customer acknowledgments"
    is_done={signed == affected.size and not assessed.own.breakers.is_empty()}
  >
    <p id="signed" class="muted">
      if affected.is_empty() {
        "No rack loses its power or its backup in these hours, so there's nobody to ask."
      } else {
        "{signed} of {affected.size} acknowledged. An acknowledgment is cleared if its exposure grows."
      }
    </p>
    for customer in affected {
      <CustomerCard draft={draft} customer={customer} assessed={assessed}/>
    }
  </Section>
}

view CustomerCard(draft: Permit, customer: Customer, assessed: Assessment) {
  var signer = ""

  fn sign() {
    accepted = of_customer(assessed.exposures, customer)
    signed = Acknowledgment { signer: unicode.trim(@signer), accepted }
    if office.acknowledge(draft.number, customer, signed) { @signer = "" }
  }

  <section class="customer" id="customer-{customer.name}" aria-label={customer.label} tabindex="-1">
    <h3>{customer.label}</h3>
    <ul>
      for i, stretch in stretches_for(customer, assessed.hourly) key i {
        <Stretch stretch={stretch}/>
      }
    </ul>
    if draft.signatures.standing.get(customer) is some(signed) {
      <p class="signature">
        <span class="success"><Icon name={icons.check}/>" Acknowledged by {signed.signer}"</span>
        <button
          type="button"
          class="link"
          aria-label="Withdraw for {customer.label}"
          on.click={office.withdraw_acknowledgment(draft.number, customer)}
        >
          "Withdraw"
        </button>
      </p>
    } else {
      if draft.signatures.cleared.get(customer) is some(cleared) {
        <p class="cleared warning">
          "Cleared, as the exposure grew after {cleared.signer} acknowledged it."
        </p>
      }
      <form on.submit={sign()}>
        <input
          id="signer-{customer.name}"
          aria-label="Name for {customer.label}"
          placeholder="Who is accepting this?"
          value={edit @signer}
        />
        <button aria-label="Acknowledge for {customer.label}">"Acknowledge"</button>
      </form>
    }
  </section>
}

view Stretch(stretch: Finding) {
  <li>
    <span class="loss loss-{stretch.loss.name}">{stretch.loss.label}</span>
    <span>" {rack_numbers(stretch.racks)} "</span>
    <small>
      {irish_time.span(stretch.start, stretch.end)}
      match stretch.cause {
        :this_permit => {}
        :other_work => ", from other work"
        :together => ", together with other work"
      }
    </small>
  </li>
}
