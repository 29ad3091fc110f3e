// What the work is, and who will do it.
import widgets/combobox { MultiSelect, Option }
import ../office
import ../rules/lists { carry_over }
import ../rules/permit { Job, is_blank }
import ./step { Step }

pub view CrewStep(number: Int, job: Job) {
  fn choose_crew(names: [Text]) {
    shown = copy job.crew
    office.revise(number, plan => plan.job.crew = carry_over(plan.job.crew, shown, names))
  }

  <Step
    position={3}
    title="Job and crew"
    is_done={not (is_blank(job.title) or is_blank(job.company) or is_blank(job.lead))}
  >
    <label>
      "Work to be done"
      <input
        id="title"
        value={job.title}
        on.input={office.revise(number, plan => plan.job.title = value)}
      />
    </label>
    <div class="fields">
      <label>
        "Company"
        <input
          id="company"
          value={job.company}
          on.input={office.revise(number, plan => plan.job.company = value)}
        />
      </label>
      <label>
        "Person in charge"
        <input
          id="lead"
          value={job.lead}
          on.input={office.revise(number, plan => plan.job.lead = value)}
        />
      </label>
    </div>
    <div class="labeled">
      <label for="crew">"Rest of the crew"</label>
      <MultiSelect
        id="crew"
        placeholder="Type a name, then Enter"
        allows_custom={true}
        options={[]}
        chosen={job.crew.map(name => Option { value: name, label: name })}
        on.change={choose_crew(value.map(it => it.label))}
      />
    </div>
  </Step>
}
