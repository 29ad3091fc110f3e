// The list for a start or a length. It reads the keys itself, since a browser would take a typed 3
// to mean the next label that begins with a 3, which may be "30 hours".

// Its label begins with the number that's typed to choose it.
pub data Choice { key value: Int, label: Text }

const digits = ascii_set("0123456789")

fn split_number(text: Str) -> (Int?, Str) {
  end = text.bytes.skip(0, digits)
  (text[..end].parse_digits(10), text[end..])
}

// The first choice with the typed number. More of its label may follow, as in "9:00" or "3 h".
fn choice_for(typed: Str, choices: [Choice]) -> Int? {
  (number, rest) = split_number(typed)
  choices.first_where(choice => {
    (offered, words) = split_number(choice.label)
    offered == number and words.lower_ascii().starts_with(rest.lower_ascii())
  })?.value
}

// This is none for a key that's left to the browser, such as a first space, which opens the list.
fn typed_after(typed: Str, key: Str) -> Text? {
  match key {
    " " | "Backspace" if typed.is_empty() => none
    "Backspace" => typed.first_bytes(typed.size - 1)
    _ if key.char_count() == 1 => "{typed}{key}"
    else => none
  }
}

// How far a key moves along a closed list. One that's drawn in the page would open instead.
table step_for(key: Str, size: Int) -> Int? {
  "ArrowUp" or "ArrowLeft"    | _ => -1
  "ArrowDown" or "ArrowRight" | _ => 1
  "PageUp"                    | _ => -3
  "PageDown"                  | _ => 3
  "Home"                      | _ => -size
  "End"                       | _ => size
  _                           | _ => none
}

// The keys pass through values that would clear acknowledgments, such as the 1 of 10. So a choice
// by the keys waits until they stop, and one that's picked from the open list counts at once.
pub view HoursList(id: HtmlName, label: Str, choices: [Choice], saved: Int, on.choose: Int) {
  var typed = ""
  var unsaved: Int? = none
  var times_closed = 0

  fn choose() {
    @typed = ""
    if @unsaved.take() is some(chosen) { on.choose(chosen) }
  }

  fn pick(chosen: Int) {
    @unsaved = chosen
    choose()
  }

  action choose_after_a_pause() {
    restart if running

    await sleep(1s)
    choose()
  }

  fn move_by(step: Int) {
    at = choices.find_where(it => it.value == (@unsaved else saved)) else return
    @typed = ""
    @unsaved = choices[(at + step).clamp(0, choices.size - 1)].value
  }

  // Only a new element closes an open list.
  fn close() {
    @times_closed += 1
    Window.focus(id)
  }

  fn press(event: KeyEvent) {
    if event.ctrl or event.alt or event.meta { return }

    is_open = not event.target_is_self
    if step_for(event.key, choices.size) is some(step) {
      if is_open { return }
      move_by(step)
    } else if event.key == "Enter" and not @typed.is_empty() {
      choose()
    } else {
      @typed = typed_after(@typed, event.key) else return
      @unsaved = choice_for(@typed, choices)
      if is_open { close() }
    }

    event.prevent_default()
    choose_after_a_pause()
  }

  <label>
    {label}
    <select
      id={id}
      key={@times_closed}
      value={@unsaved else saved}
      on.keydown={press(event)}
      on.change={pick(value)}
      on.blur={choose()}
    >
      for choice in choices {
        <option value={choice.value} on.keydown.tab={pick(choice.value)}>{choice.label}</option>
      }
    </select>
  </label>
}
