// The rest of the crew. Each entry is one person, whatever is in their name.
import unicode
import widgets/toasts
import ../office
import ../rules/crew { enlist, is_listed }
import ../rules/permit { Job, is_blank }

pub fn listed_text(name: Str) -> Text {
  "{unicode.trim(name)} is listed already. If this is someone else, add something that tells the two apart."
}

pub view CrewField(number: Int, job: Job) {
  var typed = ""

  // This entry stays listed until its correction is entered.
  var corrected: Text? = none
  live is_repeated = not is_blank(@typed) and is_listed(@typed, job, @corrected)

  fn begin_entry(name: Text?) {
    @typed = name else ""
    @corrected = name
  }

  fn correct(name: Text) {
    begin_entry(name)
    Window.focus("crew")
  }

  fn remove(name: Text) {
    office.revise(number, plan => plan.job.crew.retain(it => it != name))
    if @corrected == name { begin_entry(none) }
  }

  // A name that isn't taken stays in the field.
  fn enter() {
    (name, replaced) = (unicode.trim(@typed).text(), copy @corrected)
    if name.is_empty() {
      if replaced is some(erased) { remove(erased) }
    } else if office.revise(number, plan => enlist(edit plan.job, name, replaced)) == true {
      begin_entry(none)
    }
  }

  // The field would run the lines of a list together.
  fn paste_list(text: Str) {
    for line in text.replace("\t", "\n").lines() {
      if is_blank(line) { continue }
      name: Text = unicode.trim(line)
      if office.revise(number, plan => enlist(edit plan.job, name, none)) == false {
        toasts.show(listed_text(name), kind: :error, duration: 30s)
      }
    }
  }

  <div class="labeled">
    <label for="crew">"Rest of the crew"</label>
    <ul id="crew-list" aria-label="Listed so far" aria-live="polite">
      for i, name in job.crew key i {
        <li class.corrected={@corrected == name}>
          <button type="button" class="plain" on.click={correct(name)}>{name}</button>
          <button
            type="button"
            class="plain"
            aria-label="Remove: {name}"
            on.click={
              remove(name)
              Window.focus("crew")
            }
          >
            "×"
          </button>
        </li>
      }
    </ul>
    <input
      id="crew"
      placeholder="Type a name, then Enter"
      autocomplete="off"
      aria-describedby="crew-repeated"
      value={edit @typed}
      on.keydown.enter={enter()}
      on.keydown.escape={begin_entry(none)}
      on.keydown={
        if event.key != "Backspace" or event.repeat or @typed != "" or @corrected is not none {
          return
        }
        event.prevent_default()
        correct(job.crew.last() else return)
      }
      on.paste={
        if not event.text.trim().has('\n') and not event.text.trim().has('\t') { return }
        event.prevent_default()
        paste_list(event.text)
      }
      on.blur={
        enter()

        // The press that left the field may finish the request, and take the message below away.
        if @is_repeated { toasts.show(listed_text(@typed), kind: :error) }
      }
    />
    <small id="crew-repeated" class="danger" role="status">
      if @is_repeated { {listed_text(@typed)} }
    </small>
  </div>
}
