// Every permit at the site.
import fields
import extra/data_table { column }
import widgets/dialog
import ../clock
import ../irish_time
import ../office
import ../rules/assessment { Assessment }
import ../rules/permit { Permit, is_blank }
import ../rules/schedule { Schedule }
import ../rules/status { Status, status_of }
import ../rules/supply { Loss }
import ../store
import ../wording { period_text, reference, references }
import ./site_panel { SiteNow }
import ./status_badge { StatusBadge }
import ./week { Week }

pub data Entry {
  number: Int,
  reference: Text,
  title: Text,
  equipment: Text,
  start: Moment,
  period: Text,
  worst: Loss,
  status: Status,
}

pub Entry is fields.Fields

fn entry_for(listed: Permit, approved: Schedule, now: Int) -> Entry {
  plan = listed.plan
  Entry {
    number: listed.number,
    reference: reference(listed.number),
    title: if is_blank(plan.job.title) { "Not described yet" } else { plan.job.title },
    equipment: plan.equipment?.label else "Not chosen",
    start: irish_time.moment_of(plan.booking.period.start),
    period: period_text(plan.booking.period),
    worst: Assessment(listed, approved).worst()?.loss else :nothing,
    status: status_of(listed, now),
  }
}

action confirm_reset() {
  skip if running

  holders = office.lock_holders()
  var detail = "Every permit in this browser is deleted, and the samples are put back."
  if not holders.is_empty() {
    detail.add(
      " That takes off the locks of {references(holders)}, though the work may still be going on."
    )
  }

  is_sure =
    await dialog.confirm("Start over?", detail: detail, accept: "Delete all", is_destructive: true)
  if is_sure { office.reset(holders) }
}

pub view RegisterScreen() {
  <title>"All permits · Cloonmore work permits"</title>
  <main class="flow">
    <header>
      <hgroup>
        <h1>"All permits"</h1>
        <p>
          "Cloonmore is a made-up site in County Dublin. Its permits are kept only in this browser."
        </p>
      </hgroup>
      <button type="button" class="ghost" on.click={confirm_reset()}>"Start over"</button>
    </header>
    <div><SiteNow/></div>
    <Week now={clock.now} permits={store.permits}/>
    <PermitTable/>
  </main>
}

view PermitTable() {
  live entries = store.permits.map(it => entry_for(it, store.book.approved, clock.now))
  live columns = [
    column("reference", "Permit", width: 100),
    column("title", "Work", cell_class: "wrap"),
    column("equipment", "Equipment", width: 150),
    column("start", "Period", width: 250, cell_class: "wrap"),
    column("worst", "Worst hour", width: 170),
    column("status", "Status", width: 140),
  ]
  live table = data_table.table(
    @entries,
    it => "{it.number}",
    @columns,
    default_sort: "-reference",
    is_paged: false,
  )

  <data_table.Table
    table={@table}
    label="Permits"
    empty="There are no permits. Begin with New request."
  >
    view cell(entry, field) {
      match field {
        "reference" => <a class="row-link" href="?number={entry.number}">{entry.reference}</a>
        "start" => "{entry.period}"
        "worst" => <span class="loss loss-{entry.worst.name}">{entry.worst.label}</span>
        "status" => <StatusBadge status={entry.status}/>
        else => "{@table.cell_text(entry, field)}"
      }
    }
  </data_table.Table>
}
