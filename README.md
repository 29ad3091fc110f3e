# Data Center Work Permit

A permit request for electrical work at Cloonmore, a made-up Irish data center with two power feeds.
As a contractor lists the breakers that he'll open, the page traces which racks lose their power or
their backup, hour by hour, counting the other work that's approved for the same time. Once a
permit is approved, the page keeps track of its locks until it's handed back.

It's written in Stet, whose pages are experimental. It has no server, and keeps its permits in the
browser. Anyone can type any name, so it shows the process and doesn't secure it. Don't plan real
electrical work with it.

    stet run --watch    # serves the page, and needs Node 22.15 or later
    stet test           # some of the tests need Chromium
    stet prove
    stet build && slow/two_tabs.py site/tmp/site    # two real tabs and 1,000 permits, in 3 minutes

## Using it

The page opens on a draft with two mistakes in it: the board can still be backfed, and its hours
clash with work on the other feed. **New request** begins an empty one.

1. Choose the equipment, and open breakers in the form or on the diagram until no live path is left.
2. Set the hours and name the crew. Pick an hour under the diagram to see the site as it will be then.
3. Have each affected customer acknowledge their racks and hours, and finish the request.
4. As the site engineer, read, print or download the exposures by hour, and approve the request or
   send it back. **All permits** has the week's work, and a sample that awaits review.

The samples are for later days, so to try the work on site, book some for the present hour.

1. Make a **New request** for PDU 1A, with A8 open. Set Date to today, Start to the present hour in
   Ireland and Length to 1 hour. Acknowledge, finish and approve it.
2. Type a name and press **Start work**. The top of **All permits** shows the site with A8 locked.
3. Book and start a second one like it, and **Hand back** that one. It says to leave A8 open for the
   first, and calls it free once that's handed back too.
4. On the second, type a name and press **Undo closing**. It's In progress again, and lists all three
   steps. Hand it back once more.
5. Book PDU 2A, with A9, for the same hour, and **Close as unused**. That can be undone too.
6. The rest shows as the hour ends. Leave the first permit started, book PDU 2A again, and book PDU
   1B, with B8, for the next hour. On the hour the first is Overdue, PDU 2A's has Expired, and PDU
   1B's is refused its start until the first is handed back.

## The rules

- **A request can't finish while its equipment has a live path.** Batteries are sources too, and
  power is assumed to pass backward through anything but a rack or an open breaker. Only the
  permit's own breakers count, since another crew may finish early.
- **Overlapping permits are judged together.** In each hour, a request is traced with the breakers of
  every approved permit open too. Approving one judges all other requests again, and sends back any
  finished one that's no longer fully acknowledged.
- **An acknowledgment is cleared when its exposure grows.** That means a rack, an hour or a kind of
  loss that the customer didn't accept. Moving the work to other hours is growth, and shortening it
  isn't. A change doesn't ask first, and undoing it doesn't bring a cleared acknowledgment back.
- **Once a permit's first hour has begun, only starting over takes it out of the approved work.** It
  can be revoked only before then, judged by the device's clock when the yes is given. After that it
  counts for all its hours unless it's closed, and its page says why it can't be revoked. One that has
  ever been started or closed can't be revoked, whatever the clock says and whatever is undone.
- **An approved permit can be started once, during its hours.** It's then In progress, and has a lock
  on each of its breakers. Its page says which to open and lock, and which are locked already.
- **A start never worsens a rack's loss to more than its customer accepted for that hour.** It's
  refused if its breakers, with all that are locked, would worsen a rack's loss to more than its
  exposures show for the present hour. The refusal names those racks and the overdue permits.
- **A lock comes off only when its own permit is handed back, or by starting over.** A permit that
  holds locks can be handed back at any time, and is then Closed. If its hours end first it's Overdue,
  and every screen has a notice of it, since exposures count only booked hours. More time takes a new
  request. The question before starting over names the permits that hold locks.
- **The page never calls a breaker free to close while any permit has a lock on it.** A permit that
  was handed back marks each of its breakers as free, or to be left open, by the locks as they are now.
- **A permit that hasn't been started can be closed as unused, during its hours.** After them it's
  Expired, and can't be started or closed.
- **A closed permit counts until the end of the hour in which it was closed,** or its booked end if
  that's sooner. It keeps its approved period and acknowledgments as a record. Closing clears no
  acknowledgment and sends nothing back.
- **A closing can be undone until the permit's booked hours end.** The permit keeps its number,
  approval and acknowledgments, and counts for all its booked hours again. One that was handed back is
  In progress with its locks on, and says which breakers to open and lock and which are locked already.
  One that was closed as unused is Approved. Either can be closed again, and that can be undone too.
- **Undoing never brings a loss that a customer didn't accept.** This outranks the rule above, so an
  undoing is refused in two cases.
  - Together with work that was approved in the freed hours, it would cost a rack more than its
    customer accepted on any of those permits. Work that adds no such loss doesn't stand in the way.
    The refusal names the racks, and every permit in those hours on which the loss wasn't accepted.
    The crew then makes a new request.
  - Its locks, with all that are on, would worsen a rack's loss to more than its exposures show for the
    present hour. As for a start, the refusal names those racks and the overdue permits.
- **No undoing cuts a rack's power unless its question named that rack.** The question names every
  rack that would have no power in the permit's booked hours that aren't over, and the other approved
  permits that count in those hours. The yes is refused if by then another rack would have none. As for
  exposures, that's by what is booked, so it leaves out a rack that only an overdue lock keeps dark. It
  adds any whose power would go as the permit's locks went back on.
- **If the undoing of a hand-back gets its yes but doesn't happen, the crew may still be at work.**
  Whatever the reason, the permit stays Closed with no lock and no new step, and says to get the crew
  clear before any of its breakers is closed. No permit calls those free to close until the engineer
  confirms on that page that the crew is clear, or an undoing succeeds. This lasts only in that tab,
  and until it's reloaded or the register is started over.
- **Undoing judges all requests again,** as an approval does. It clears the acknowledgments that it
  outgrows, and sends back any finished request that's no longer fully acknowledged.
- **Starting, handing back, closing as unused and undoing each take a name and a yes,** and are judged
  when the yes is given. The permit lists every one in order, with its name and minute, on screen and
  in print. No step in that record is ever removed or altered, except by starting over.
- **Permits that share a breaker warn of each other.** Sharing is allowed. A permit at any stage that
  has an hour and a breaker in common with another approved one says so at its top, on screen and in
  print. It gives that permit's number and hours and the shared breakers, which neither crew may close
  while the other's lock is on. A request that awaits review also tells the engineer to inform the
  other crew, whose printed copy won't have the warning. A closed permit neither has nor causes one.
- **No approval, revocation, start, closing or undoing is shown unless it was saved.** One that the
  browser can't save doesn't happen, and nor does starting over. The page says so, and every permit
  stays as it was. Any other change that can't be saved shows, beside a notice, until a reload. The
  samples on a first visit, two of which are approved, aren't saved until something is changed.
- **Starting over that can't be saved deletes nothing,** including permits that couldn't be read. If
  only deleting those would make room for the samples, it's refused, and says to delete them first.
- **Each entry in the crew is one person,** commas and all, and the permit numbers them, one to a line.
  A name that's listed already, in the crew or in charge, isn't added, and the form asks for something
  that tells the two apart, which case or spacing alone doesn't. A pasted list is split at its line
  breaks and tabs. Changing the person in charge to a name in the crew only brings that message.
- **A tab that's behind saves nothing.** A busy tab can take many seconds to hear of another's saves.
  Until it has, and while another is saving, it refuses every change and says so. It finds that out
  from a cookie, which holds only a count of the saves, and which the page's host gets too.

Where the brief is silent, the page decides as follows.

- A rack's backup is its second feed, if it has one, and a UPS battery that's being charged. A rack
  that only a battery reaches has no power, since the battery won't last the hour.
- Every customer who is exposed in a request's hours is asked, even if other work is the cause.
- An outage can be approved, once its customers have accepted it and the engineer has confirmed it.
- An approved permit stays approved when a later one overlaps it. The later one carries the
  acknowledgments for the overlap. After an undoing, each may carry some of them.
- Work is booked in whole hours of Irish time, up to 72. A request can't finish once its first hour
  is over, and can't be approved once its last is.
- If the clock is put back to before a started permit's hours, it can still be handed back, and then
  counts for its first hour. Its locks can go back on before its hours only if that worsens no rack
  beyond the work that's booked then.
- A started permit calls a breaker locked already only for locks that went on before its own, and
  have stayed on. So two crews are never each told that the other has opened it.
- An undoing is judged in all the booked hours, even those that are over, since they all count again.
  A loss has to be accepted on one of the permits that cause it. A further permit's acknowledgment
  won't do, as that permit could be revoked or closed while the others go on.
- A step on site is refused if the permit changed while the question was open. Starting over is
  refused if a permit that its question didn't name holds locks.
- A tab with an unsaved edit doesn't follow the other tabs, except for the locks.
- A date, or a start or length that's chosen with the keys, counts after a pause of about a second or
  on leaving the field, and a typed number counts on Enter too. The values that it passes through on
  the way clear nothing.
- A whole number that's typed in Start or Length gives just that hour or length. 9 and 09 are the
  same, a repeated hour is the first, and a number that isn't on offer changes nothing. That includes
  a list that's open, if the browser lets the page draw it, as Chromium does. A touch screen, or a
  browser that doesn't, has its own open list, whose keys the page can't hear.
- A reason for sending a request back is kept in its tab until it's sent. A name that's typed to sign
  with isn't kept.
- A damaged register loads whole or not at all, since leaving out one approved permit would hide its
  breakers. It can be downloaded, but not loaded back. Until it's deleted, no breaker is called free
  to close. An earlier version of the page takes a register with a started or closed permit as
  damaged, and the one before undoing drops the undone steps when it saves. So reload any tab that's
  been open since then.

These limits are left when several tabs are open.

- A browser doesn't lock its cookies, so if two tabs begin to save within a few milliseconds of each
  other, one change may be lost.
- A tab can't tell that it's behind if the cookie is blocked or has just been deleted, or in a browser
  whose cookies are as late as its storage. Only Chromium has been tried. A tab that still has an
  earlier version of the page neither counts its saves nor waits for others', so reload it.
- A crash can lose a save that was counted, and then the open tabs refuse changes until they're
  reloaded. So a tab that has just loaded gives up on the saves that it's missing if it hears of none
  in two seconds of idling, or at once if its storage has no count. If they come after all, a change
  that it made meanwhile replaces them.
- A tab that's behind shows the permits and locks that it has heard of so far. Typing in a field saves
  all that the field shows, in place of anything that another tab has just typed in the same one.

## What's proved

These claims are in `site/src/rules/`. They take the site's tables as given, and are about calls that
return, so they don't rule out a panic. What the page then draws, and what it saves, are only tested.
The page also refuses a step that it can't save, or whose permit changed while the question was open.

They're about one register, which is the list of all permits. Starting over, or finding the saved
register damaged, replaces it with the samples, and no lock or record outlasts that.

**Isolation**

- The search reaches a piece of equipment exactly when a path of closed breakers leads to it
  (`paths.stet`).
- No finished or approved permit has a live path to its equipment, even one that's loaded from
  storage (`register.stet`, `schedule.stet`). While its own breakers are open, no other switching can
  make it live (`isolation.stet`).
- The verdict behind the ISOLATED tag is given exactly when the permit's own breakers leave no live
  path. Otherwise the path that's reported is a real one (`assessment.stet`).

**Exposures**

- The exposures of a permit have every loss that it and the overlapping approved permits cause
  together, and nothing else. Counting all the approved permits, as the register does, gives the same
  ones (`exposure.stet`, `assessment.stet`). A closed permit has and causes them only in the hours
  that it counts, which are those that the rules above give (`permit.stet`).
- A loss is an outage exactly when neither feed has a path to the rack, and opening more breakers
  never makes a rack look safer (`supply.stet`).
- The engineer's rows have every one of those losses and no other, in order of time, each with its
  rack's customer and its cause. A customer's rows have just that customer's exposures, and the count
  of racks that lose power is exact (`findings.stet`, `assessment.stet`).
- In any hour of approved work, no rack loses more than its customer accepted for that hour on an
  approved permit that counts in it, whatever the order of approvals, revocations, closings and
  undoings (`schedule.stet`). That's about booked breakers, and not those of an overdue permit. An
  undoing is checked for this on every call. The check objects exactly when some permits would
  together cause a loss that was accepted on none of them (`consent.stet`).

**Locks** (`locks.stet`, `register.stet`, `status.stet`)

- Given a name, a permit starts exactly when it's approved, unstarted and in its hours, and would
  worsen no rack's loss beyond its exposures for that hour.
- After a start or an undoing, each rack's loss under the locks is as it was, or is one that its
  customer accepted for that hour on a permit that counts in it.
- Given a name, a permit is handed back exactly when it holds locks, and closed as unused exactly when
  it's approved, unstarted and in its hours.
- Starting, handing back and closing as unused each need a name, record it with the time, and change
  only that permit's stage and record. Only handing back takes a lock off, and only undoing changes a
  closed permit.
- Given a name, a closing is undone exactly when the booked hours haven't ended, neither of the two
  refusals under "Undoing never brings a loss" applies, and every rack that would have no power was
  named. A refused undoing changes no permit.
- After an undoing, a rack that wasn't named hasn't lost its power to the locks, and has no outage in
  the permit's hours that aren't over. The racks and permits that are found for the question are exactly
  those that the rule gives (`outage.stet`). That the question shows them, and that the register is
  given the same racks, is only tested.
- Undoing puts a permit back at the stage that it was closed from, with the same number, plan, approval
  and acknowledgments, and adds one step to its record. Other approved permits keep their plans,
  acknowledgments, records and locks, but their exposures can grow.
- No step in a permit's record is removed, altered or reordered, and a permit that has a step is never
  revoked. Reading the record of a permit that an earlier version saved is only tested.
- The permits that are listed for a breaker are exactly those that have a lock on it. That the page
  uses the latest locks, and says "free to close" only when none is listed, is only tested.
- A permit's status is In progress or Overdue exactly when it holds locks. It's Overdue, and listed
  for the notice, exactly when its hours have ended too.

**Shared breakers** (`sharing.stet`)

- A permit's warnings have every other approved permit that opens one of its breakers in one of its
  hours, with that permit's hours and just those breakers, and no other permit. A closed permit has
  none, and is in none.
- Two approved permits that have a breaker open in the same hour each have a warning of the other,
  until one is closed. That the warnings are drawn and printed is only tested.

**The register** (`register.stet`)

- No two permits have the same number, and the list of all permits has each of them once.
- A new request has its plan and nothing else, even when an untouched draft is reused for it.
- No request ever has an acknowledgment that's been outgrown, whatever else is approved.
- Changing a draft clears just the acknowledgments whose exposure has grown. Signing or withdrawing
  changes only that customer's.
- A draft finishes exactly when it's filled in, on time, isolated and acknowledged.
- Beginning, changing, signing, withdrawing, finishing, reopening and discarding each leave the
  approved work and all other requests alone. A change that's refused changes nothing.
- Approving adds just the named request to the approved work, and revoking takes out just the named
  permit, which becomes a draft. Neither drops another request.
- A permit can be revoked exactly when its first hour hasn't begun and it has never been started or
  closed. Nothing else takes one out of the approved work, or changes its plan or its acknowledgments.
- Approving or undoing clears just the acknowledgments that it outgrows, and sends back just the
  finished requests that are no longer fully acknowledged. Revoking does neither to any other request.
- Loading what the register saved is never refused, and keeps every permit, stage, step and standing
  acknowledgment. Writing it as JSON and reading that back are only tested.

Carrying a change over to a list that another tab has saved adds and removes just the items that were
changed (`lists.stet`). That the breakers are saved that way is only tested.

Entering a name adds it whole, or corrects one entry, and drops nobody else. It's refused exactly when
it's listed already (`crew.stet`). Which names count as the same is only tested.

It's also proved, on Stet's experimental model of a page, that discarding, revoking, starting over,
deleting unreadable permits, approving an outage, starting work, handing back, closing as unused,
undoing and confirming that a crew is clear each come after a yes in a dialog (`site/src/app.stet`).
Only the samples are approved any other way. No code writes to the storage but the fifteen functions of
`office.stet` that are listed there, and the one that keeps the engineer's reason. So a new control
that saves over the register by another route doesn't compile. Every save of the register goes through
`try_change`, `decide` or `reset`. That leaves out:

- An edit to one of those functions, or a new name on the list. A test catches that if a button on
  one of seven screens (a draft, a request, the list, and a permit that's approved, due, in progress or
  closed) then changes the saved approved work at one press. It doesn't try other controls, or buttons
  that show only later.
- That those three refuse in a tab that's behind, which is tested for each kind of change.
- A script that isn't Stet's, and anything outside the page, such as clearing the browser's data.
- What a dialog says. Any yes will do, and an outage is judged on the register as it was when Approve
  was pressed.

## What's checked as the page runs

- An approval is refused if the request or the approved work has changed since Approve was pressed.
- A saved register is judged again whenever it's loaded. A request that was changed by hand loses any
  acknowledgments that it has outgrown. If the register breaks a rule that can't be mended so, none of
  it is loaded. The page begins again from the samples, and says so and offers the old register as a
  download until someone deletes it.

## What's only tested

- The site's wiring, and which kind of backup a rack is said to lose. `model.tests` compares the
  losses and what's live with a model that was worked out by hand, for every choice of up to three
  breakers and for generated ones with more.
- That no rack is in two of an hour's rows, the order within an hour, the totals other than racks
  that lose power, and which breakers are named along a live path.
- That the engineer can scroll to, print and download every row of a 72-hour permit, and that a
  printout says if folded hours leave rows out. Printing is tested by the page's print styles, and
  not through the Print button or on sheets of paper.
- Irish time, including the nights when the clocks change, and that the register is given the real
  time and takes the right hour from it.
- Which racks and permits a refused start or undoing names, and the statuses other than In progress
  and Overdue. `model.tests` also compares starts, undoings, locks, records and counted hours with a
  plain model, in any order of time, and checks that some crew is told to open each locked breaker.
- That a typed start or length gives that number, for each one on offer, with real keys in Chromium.
- That a customer's form signs for no more than it shows. The register takes any acknowledgment that
  covers the exposure, however much more it accepts.
- That a register reads back the same from its JSON, including one that the first version saved, and
  one that was saved before undoing.
- All that the page draws, and the rest of what its controls do, including in two tabs at once and in
  a tab that has missed another's change. The page tests imitate a tab that's behind, and
  `slow/two_tabs.py` has a real one.
- The warning to get a crew clear, after each of the seven things that can stop an undoing.
- That an approval, a revocation, a start, a closing, an undoing or starting over that can't be saved
  changes no permit, then or at a later save.

## The code

`site/src/rules/` has no state or views. `office.stet` keeps the register in the browser,
`turns.stet` stops it saving in a tab that's behind, and `views/` draws it.

The page uses Stet's look, icons, data_table, zoomable, dialog, toasts, tooltips and MultiSelect. The
crew's field isn't a MultiSelect, which ends an entry at a comma and drops a repeated one in silence.
The page leaves out tabs, because the form's steps affect each other and need to be seen together, and
panes, because the diagram's width follows the window's height and the two columns stack on a phone.
Start and Length aren't comboboxes, since their arrow keys step the value and a phone should offer its
own list. The timeline and the week are charts, for which Stet has no part.
