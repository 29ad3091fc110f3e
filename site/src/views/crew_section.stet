// What the work is, and who will do it.
import ../office
import ../rules/crew { is_same_name }
import ../rules/permit { Job, is_blank }
import ./crew_field { CrewField, listed_text }
import ./section { Section }

pub view CrewSection(number: Int, job: Job) {
  <Section
    position={3}
    title="Job and crew"
    is_done={not (is_blank(job.title) or is_blank(job.company) or is_blank(job.lead))}
  >
    <label>
      "Work to be done"
      <input
        id="title"
        value={job.title}
        on.input={office.revise(number, plan => plan.job.title = value)}
      />
    </label>
    <div class="fields">
      <label>
        "Company"
        <input
          id="company"
          value={job.company}
          on.input={office.revise(number, plan => plan.job.company = value)}
        />
      </label>
      <label>
        "Person in charge"
        <input
          id="lead"
          value={job.lead}
          on.input={office.revise(number, plan => plan.job.lead = value)}
        />
      </label>
    </div>
    if job.crew.any(it => is_same_name(it, job.lead)) {
      <small class="danger" role="status">{listed_text(job.lead)}</small>
    }
    <CrewField number={number} job={job}/>
  </Section>
}
