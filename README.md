# Data Center Work Permit

This page is where a contractor asks for permission to do electrical work at Cloonmore, a made-up
Irish data center with two power feeds. As he lists the breakers that he'll open, it shows which
racks would lose their power or their backup in each hour, counting the other work that's approved
for the same time. Each such loss is called an exposure. The affected customers acknowledge their
exposures, and the site engineer reviews the list. Once a permit is approved, the page keeps track
of the locks on its breakers until it's handed back.

The page has no server, and keeps its permits in the browser. Anyone can type any name, so it shows
the process and doesn't secure it. Don't plan real electrical work with it.

## Try it

You need Stet and Node 22.15 or later. Run this in the project's folder, and open
http://127.0.0.1:8080.

    stet run --watch

The page opens on a sample draft, WP-1044, which is booked for tomorrow. If you've used the page
before, first press **Start over** under **All permits**, and then open WP-1044.

1. The form says "Output board B is still live", since power can reach it from Battery A, through
   A4, A5, A7 and B7. The request can't be finished like that.
2. Press **Open B7**. The form now says "Output board B is isolated". But the diagram shows racks 101
   to 104 and 204 with no power, because WP-1041 has A8 open on the other feed until 12:00.
3. Press **Move clear of it**. The work moves to 12:00–18:00, and only rack 204 loses its power.
4. Five customers each have a section that lists their racks and hours. Type a name in each, and
   press **Acknowledge**. The form then says "5 of 5 acknowledged".
5. Press **Finish request**. The permit is now Awaiting review, with 1 rack that loses power and 10
   that lose backup. Below it is the engineer's list, **Exposures by hour**, which has six hours of
   six rows each. The first row says that Tonn Media's rack 204 has no power.

As the engineer, you can now print or download that list, and approve the request or send it back.

## What you can rely on

The compiler proves that the main rules hold for every input:

- No request is finished or approved while its equipment has a live path.
- A permit's exposures are exactly the losses that it and the other approved work cause together.
- A request's acknowledgment is cleared exactly when its exposure grows, and the breakers that are
  approved for an hour never cost a rack more than its customer accepted.
- A lock comes off only when its permit is handed back, or when everything is started over.
- No work is started or closed, and no outage is approved, without a yes in a dialog. The samples
  come approved already.

The rest is only tested. That includes the site's wiring, Irish time, everything that the page
draws, saving in the browser, and using several tabs. [What's proved](#whats-proved) has the detail,
and [Limits](#limits) has two known bugs.

## Try the work on site

Work starts only in its booked hours, so book some for the present hour.

1. Make a **New request** for PDU 1A, with A8 open. Set Date to today, Start to the present hour in
   Ireland and Length to 1 hour. Fill in the job, and acknowledge, finish and approve it.
2. Type a name and press **Start work**. The top of **All permits** shows the site with A8 locked.
3. Book and start a second one like it, and **Hand back** that one. It says to leave A8 open for the
   first. **Undo closing** puts its lock on again. Hand it back once more.
4. Book PDU 2A, with A9, for the same hour, and **Close as unused**.
5. Book that once more, and book PDU 1B, with B8, for the next hour. On the hour, the first permit
   is Overdue, PDU 2A's has Expired, and PDU 1B's can't start until the first is handed back.

## The rules

### Requests

- **A request can't finish while its equipment has a live path.** Batteries are sources too, and
  power can pass backward through anything but a rack or an open breaker. Only the permit's own
  breakers count, since another crew may finish early.
- **A rack's backup** is its second feed, if it has one, and a UPS battery that's being charged. A
  rack that only a battery reaches has no power, since the battery won't last the hour.
- **Overlapping permits are judged together.** In each hour, a request is traced with the breakers
  of every approved permit open too. Every customer who is exposed in its hours is asked, even if
  other work is the cause.
- **An acknowledgment is cleared when its exposure grows** by a rack, an hour or a kind of loss that
  the customer didn't accept. Moving the work is growth, and shortening it isn't. The page doesn't
  ask first, and changing back doesn't restore the acknowledgment.
- **Work is booked in whole hours of Irish time,** up to 72. A request can't finish once its first
  hour is over, and can't be approved once its last is.
- **A date, or a start or length that's chosen with the keys,** counts after a pause of about a
  second or on leaving the field, and a typed number counts on Enter too. The values on the way
  clear nothing. A typed number gives just that hour or length, even in an open list: 9 and 09 are
  the same, a repeated hour is the first, and a number that isn't on offer changes nothing.
- **Each entry in the crew is one person,** commas and all, on a numbered line. A pasted list is
  split at line breaks and tabs. A name that's already in the crew or in charge, ignoring case and
  spacing, isn't added, and the form asks for something that tells the two apart. Putting a crew
  member's name in charge only brings that message.

### Approval

- **An outage can be approved** once its customers have accepted it and the engineer has confirmed it.
  Any approval is refused if the request or the approved work has changed since Approve was pressed.
- **Approving a permit, or undoing a closing, judges all requests again,** and sends back any
  finished one that's no longer fully acknowledged. Approved permits stay approved. The later one
  carries the acknowledgments for an overlap, though after an undoing each may carry some.
- **A permit can be revoked only before its first hour,** and never once it has been started or
  closed. Its page says why not. After that, only starting over takes it out of the approved work.
- **Permits that share a breaker warn of each other.** A permit at any stage that has an hour and a
  breaker in common with an approved one names that permit, its hours and the breakers, at the top
  of the screen and in print. Neither crew may close those while the other's lock is on. A request
  that awaits review also tells the engineer to inform the other crew, whose printout lacks the
  warning. A closed permit neither has nor causes one.

### Work on site

- **Each step on site takes a name and a yes.** The steps are starting, handing back, closing as
  unused and undoing. A step is refused if the permit changed while its question was open. Like a
  revocation, it's judged by the device's clock when the yes is given. The permit lists every step
  with its name and minute, on screen and in print, and only starting over changes that record.
- **An approved permit can be started once, or closed as unused, during its hours.** After them it's
  Expired. A started permit is In progress, and has a lock on each of its breakers. It says which to
  open and lock, and which are locked already by a lock that went on before its own and has stayed on.
- **Locks never worsen a rack's loss to more than the permit's exposures show for the present hour,**
  counting all the locks that are on. A start or an undoing that would do so is refused, and the
  refusal names those racks and the overdue permits. If the clock has been put back to before a
  permit's hours, the measure is the work that's booked then.
- **A lock comes off only when its own permit is handed back,** which can be done at any time, or by
  starting over. If the hours end first, the permit is Overdue, and every screen has a notice of it.
  More time takes a new request.
- **A breaker is called free to close only if nobody may be relying on it.** A handed-back permit
  says to leave it open while any permit has a lock on it, while a crew on it isn't confirmed clear,
  or while there are unreadable permits.
- **A closed permit counts until the end of the hour in which it was closed,** or its booked end if
  that's sooner, and always for its first hour. It keeps its period and acknowledgments as a record.
  Closing clears no acknowledgment and sends nothing back.
- **A closing can be undone until the booked hours end, if that brings no loss that wasn't accepted
  and no outage that wasn't named.** The permit is then Approved again, or In progress with its locks
  on. It keeps its number, approval and acknowledgments, counts for all its hours, and can be closed
  and undone again.
  - It's refused if, with work that was approved in the freed hours, it would cause a loss that was
    accepted on none of the permits that cause it. That's judged in all the booked hours, even those
    that are over. The refusal names the racks and those permits, and the crew makes a new request.
  - The question names the other approved work in the hours that are left, and every rack that would
    have no power in them by the bookings, or would lose it as the locks go back on. The yes is
    refused if by then another rack would.
  - If a hand-back's undoing gets its yes but doesn't happen, for any reason, the permit stays as it
    was and says to get the crew clear before its breakers are closed. That lasts until the
    engineer confirms there that the crew is clear, an undoing succeeds or the register is
    started over.

### Saving

The register is the list of all permits. The samples aren't saved until something is changed.

- **A decision that can't be saved doesn't happen.** That covers an approval, a revocation, a step on
  site and starting over. The page says so, and nothing is changed or deleted. Any other change that
  can't be saved shows, beside a notice, until a reload.
- **Starting over replaces every permit with the samples,** and deletes unreadable ones. Its question
  names the permits that hold locks, and it's refused if another holds locks by then. If only
  deleting the unreadable permits would make room, it says to delete them first.
- **A saved register is judged again as it loads, and loads whole or not at all.** A request that was
  changed by hand loses the acknowledgments that it has outgrown. If anything else breaks a rule, the page
  begins again from the samples and says so. The first such register can be downloaded until it's
  deleted, but can't be loaded back.
- **Tabs follow each other's saves, and a tab that's behind saves nothing.** A busy tab can take many
  seconds to hear of a save. Until it has, and while another is saving, it shows what it has heard
  so far, refuses every change and says so. It finds that out from a cookie, which holds only a count
  of the saves, and which the page's host gets too. A tab with an unsaved edit follows only the locks.
- **A reason for sending a request back** is kept in its tab until it's sent. A name that's typed to
  sign with isn't kept.

## Limits

The first two are bugs.

- A second damaged register can't be downloaded or deleted once anything is saved. The page offers
  only the first.
- Searching the exposures for rack 202 gives every row, as it matches the year too.
- Exposures, shared-breaker warnings and an undoing's question count only booked hours. So an overdue
  permit can prolong an outage, or share a breaker, with no sign of it on the other permit. The
  overdue notice names no rack.
- An undoing can be refused for an outage in an hour that's over. One that makes two crews share a
  breaker doesn't remind the engineer to tell the other. The warning after a failed one shows only in
  that tab, and a reload ends it.
- A full browser can't hand back a permit, and only starting over deletes old approved ones. A
  72-hour permit can take 35 KB of about 5 MB.
- A date or length that isn't on offer is dropped with no message, and **Move clear of it** can offer
  a start that has passed. Typed numbers aren't heard in a list that the browser draws itself, as on
  a touch screen. Samples that haven't been saved move a day at midnight.
- Two tabs can lose each other's work. Saves that begin within milliseconds may clash, typing
  replaces what the other tab just typed in that field, and **New request** gives both the same
  empty draft, which either can discard. A tab with an unsaved edit may show exposures that are old.
- A tab can't tell that it's behind if its cookie is blocked, just deleted or as late as its storage.
  Only Chromium has been tried.
- If a crash loses a save, the open tabs refuse changes until they're reloaded. So a tab that has
  just loaded gives up on missing saves after two idle seconds, or at once if its storage has no
  count. If they come after all, a change that it made meanwhile replaces them.
- An older version of the page may drop steps, take the register as damaged or save over other tabs.
  So reload old tabs, and don't go back to one.

## What's proved

The claims are in `site/src/rules/`. They take the site's tables as given, and are about calls that
return, so they don't rule out a panic. They're about one register, so no lock or record outlasts
starting over or a damaged save. Where they say that a change succeeds, the page may still refuse it
because it can't be saved, or because the permit changed while a question was open.

- **Isolation** (`paths.stet`, `isolation.stet`, `assessment.stet`, `schedule.stet`). The search
  reaches equipment exactly when a path of closed breakers leads to it, and a reported path is real.
  No finished or approved permit has a live path, even a loaded one, whatever else is switched.
- **Exposures** (`supply.stet`, `exposure.stet`, `findings.stet`, `assessment.stet`). A loss is an
  outage exactly when neither feed has a path to the rack, and opening more breakers never looks
  safer. The engineer's rows have every loss in a permit's counted hours and no other, in order of
  time, with its customer and cause. A customer's rows have just their own, and the count of racks
  that lose power is exact.
- **Consent** (`consent.stet`, `schedule.stet`). In any hour of approved work, the booked breakers
  cost no rack more than its customer accepted on a permit that counts then, whatever the order of
  events. An undoing is checked for this on every call, and the check is proved exact.
- **Requests and approvals** (`register.stet` and its parts). No two permits share a number, and no
  request has an outgrown acknowledgment. Finishing, approving and revoking succeed exactly when the
  rules say. Each change does only what its rule says, to that permit and to the other requests, and
  a refused one changes nothing.
- **Steps on site** (`register/on_site.stet`, `register/undoing.stet`, `locks.stet`, `outage.stet`,
  `status.stet`). Each succeeds exactly when the rules say, and adds one step to a record that's
  never otherwise altered. After a start or an undoing, each rack's loss under the locks is as it
  was or was accepted for that hour, and an undoing cuts the power only to racks that it was given
  as named. A permit is Overdue exactly when it holds locks after its hours.
- **Breakers** (`unlocking.stet`, `sharing.stet`). A breaker is advised as free to close exactly when
  it has no lock, no doubted crew is on it and no permits are unreadable. A permit's shared-breaker
  warnings are exactly those that the rule gives.
- **Loading** (`register/saving.stet`). A register that keeps the rules is never refused, and loading
  what was saved keeps every permit, stage, step and standing acknowledgment.
- **Lists** (`crew.stet`, `breaker_list.stet`). Entering a name drops nobody else, and a change to the
  breakers is carried over to another tab's list as just its additions and removals.

`site/src/app.stet` has more, which are proved on Stet's experimental model of a page. A yes in a
dialog comes before each step on site, and before discarding, revoking, starting over, deleting
unreadable permits, approving an outage and confirming that a crew is clear. Any yes will do, so what
the dialog says is only tested. Only the functions that are listed there write to the storage, and
every save of the register goes through `store.save_edit`, `store.save_decision` or `office.reset`.
That doesn't cover an edit to those functions, or anything outside the page.

## What's only tested

- The site's wiring, and which kind of backup a rack loses. `model.tests` compares those with a model
  that was worked out by hand, for every choice of up to three breakers and generated ones with more.
  It does the same for steps, locks and counted hours, in any order of time.
- All that the page draws and all that its controls do. That includes giving the rules the real time,
  the latest locks, the doubted crews, the racks that a question named, and no more for a customer to
  sign than their section shows.
- Which racks and permits a refusal names, the other statuses and totals, the order of rows within an
  hour and that no rack is in two, the breakers along a live path, and which names count as the same.
- Irish time, including the nights when the clocks change.
- Writing and reading JSON, and the steps that are filled in for an older version's permits.
- Changes that can't be saved, and several tabs at once, including the refusals in a tab that's
  behind or whose permit changed during a question.
- That one press of a button, on any of seven screens, never changes the saved approved work.
- Scrolling, downloading and printing a 72-hour permit. Printing is tested by its styles, not on paper.

## The code

    stet test           # some of the tests need Chromium
    stet prove
    stet build && slow/two_tabs.py site/tmp/site    # two real tabs and 1,000 permits, in 3 minutes

| In `site/src/` | What it has |
|-|-|
| `rules/` | The rules and their claims, with no state or views. Begin with `permit.stet` and `register.stet`. |
| `office.stet` | All that a person can do to the register. `refusals.stet` has the words for a refusal. |
| `store.stet` | The saved register. `turns.stet` stops a tab that's behind from saving it. |
| `clock.stet`, `doubts.stet`, `unreadable.stet` | The present hour, the crews that may not be clear, and a damaged register. |
| `views/` | What's drawn. The page tests share `views/helpers.tests`. |

The page uses Stet's look, icons, data_table, zoomable, dialog, toasts, tooltips and MultiSelect. The
crew's field isn't a MultiSelect, which ends an entry at a comma and drops a repeated one in silence.
The page leaves out tabs, because the form's sections affect each other and need to be seen together,
and panes, because the diagram's width follows the window's height and the two columns stack on a
phone. Start and Length aren't comboboxes, since their arrow keys step the value and a phone should
offer its own list. The timeline and the week are charts, for which Stet has no part.
