// One permit, beside the site as its work would leave it.
import ../clock
import ../rules/assessment { Assessment }
import ../rules/permit { Permit }
import ../rules/status { status_of }
import ../store
import ../wording { reference }
import ./crew_section { CrewSection }
import ./customers_section { CustomersSection }
import ./decision { Approval, Review, SetbackNotice }
import ./finish_section { FinishSection }
import ./hourly_table { HourlyTable }
import ./isolation_section { IsolationSection }
import ./on_site { OnSite }
import ./period_section { PeriodSection }
import ./shared_breakers { SharedBreakers }
import ./site_panel { SitePanel }
import ./status_badge { StatusBadge }
import ./summary { Summary }

pub view PermitScreen(shown: Permit) {
  live assessed = Assessment(shown, store.book.approved)

  <title>"{reference(shown.number)} · Cloonmore work permits"</title>
  <main class="permit-screen">
    <div class="workspace">
      <div class="paper">
        <header class="row">
          <h1 id="heading" tabindex="-1">"Work permit {reference(shown.number)}"</h1>
          <StatusBadge status={status_of(shown, clock.now)}/>
        </header>
        <SharedBreakers shown={shown}/>
        match shown.stage {
          :draft(setback) => {
            if setback is some(why) { <SetbackNotice setback={why}/> }
            <RequestForm draft={shown} assessed={@assessed}/>
          }
          :submitted => {
            <Summary shown={shown} assessed={@assessed}/>
            <Review request={shown}/>
          }
          :approved(engineer)
              | :started(engineer, _, _)
              | :handed_back(engineer, _, _)
              | :unused(engineer, _) => {
            <OnSite shown={shown}/>
            <Summary shown={shown} assessed={@assessed}/>
            <Approval approved={shown} engineer={engineer}/>
          }
        }
      </div>
      <div class="beside"><SitePanel shown={shown} assessed={@assessed}/></div>
    </div>
    if shown.stage is not :draft(_) {
      <HourlyTable
        number={shown.number}
        first_hour={@assessed.own.period.start}
        hourly={@assessed.hourly}
      />
    }
  </main>
}

view RequestForm(draft: Permit, assessed: Assessment) {
  <p class="muted">
    "Say what you'll switch off, and when. Every rack's supply is traced as you go, together with the work that's already approved."
  </p>
  <IsolationSection number={draft.number} equipment={draft.plan.equipment} assessed={assessed}/>
  <PeriodSection number={draft.number} assessed={assessed}/>
  <CrewSection number={draft.number} job={draft.plan.job}/>
  <CustomersSection draft={draft} assessed={assessed}/>
  <FinishSection draft={draft}/>
}
