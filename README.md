# Data Center Work Permit

A permit request for electrical work at Cloonmore, a made-up Irish data center with two power feeds.
As a contractor lists the breakers that he'll open, the page traces which racks lose their power or
their backup, hour by hour, counting the other work that's approved for the same time.

It's written in Stet, whose pages are experimental. It has no server, and keeps its permits in the
browser. Anyone can type any name, so it shows the process and doesn't secure it. Don't plan real
electrical work with it.

    stet run --watch    # serves the page, and needs Node 22.15 or later
    stet test           # some of the tests need Chromium
    stet prove

## Using it

The page opens on a draft with two mistakes in it: the board can still be backfed, and its hours
clash with work on the other feed. **New request** begins an empty one.

1. Choose the equipment, and open breakers in the form or on the diagram until no live path is left.
2. Set the hours and name the crew. Pick an hour under the diagram to see the site as it will be then.
3. Have each affected customer acknowledge their racks and hours, and finish the request.
4. As the site engineer, read, print or download the exposures by hour, and approve the request or
   send it back. **All permits** has the week's work, and a sample that awaits review.

## The rules

- **A request can't finish while its equipment has a live path.** Batteries are sources too, and
  power is assumed to pass backward through anything but a rack or an open breaker. Only the
  permit's own breakers count, since another crew may finish early.
- **Overlapping permits are judged together.** In each hour, a request is traced with the breakers of
  every approved permit open too. Approving one judges all other requests again, and sends back any
  finished one that's no longer fully acknowledged.
- **An acknowledgment is cleared when its exposure grows.** That means a rack, an hour or a kind of
  loss that the customer didn't accept. Moving the work to other hours is growth, and shortening it
  isn't. Undoing the change doesn't bring a cleared acknowledgment back.

Where the brief is silent, the page decides as follows.

- A rack's backup is its second feed, if it has one, and a UPS battery that's being charged. A rack
  that only a battery reaches has no power, since the battery won't last the hour.
- Every customer who is exposed in a request's hours is asked, even if other work is the cause.
- An outage can be approved, once its customers have accepted it and the engineer has confirmed it.
- An approved permit stays approved when a later one overlaps it. The later one carries the
  acknowledgments for the overlap.
- Work is booked in whole hours of Irish time, up to 72. A request can't finish once its first hour
  is over, and can't be approved or revoked once its last is.

## What's proved

These claims are in `site/src/rules/`. They take the site's tables as given, and are about calls that
return.

- The search reaches a piece of equipment exactly when a path of closed breakers leads to it
  (`paths.stet`).
- No finished or approved permit has a live path to its equipment, even one that's loaded from
  storage (`register.stet`, `schedule.stet`). While its own breakers are open, no other switching can
  make it live (`isolation.stet`).
- A draft finishes exactly when it's filled in, on time, isolated and acknowledged (`register.stet`).
- The exposures of a permit have every loss that it and the overlapping approved permits cause
  together, and nothing else (`exposure.stet`, `assessment.stet`). A loss is an outage exactly when
  neither feed has a path to the rack, and opening more breakers never makes a rack look safer
  (`supply.stet`).
- Changing a draft clears just the acknowledgments whose exposure has grown. No request that awaits
  approval ever has an outgrown one, whatever else is approved (`register.stet`).
- In any hour of approved work, no rack loses more than its customer accepted for that hour on an
  approved permit, whatever the order of approvals and revocations (`schedule.stet`).

It's also proved, on Stet's experimental model of a page, that discarding, revoking and starting over
each come after a yes in a dialog (`site/src/app.stet`).

## What's only tested

- The site's wiring, and which kind of backup a rack is said to lose. `model.tests` compares them with
  a model that was worked out by hand.
- Gathering exposures into the rows, causes and totals that people read.
- Irish time, including the nights when the clocks change.
- That a saved register reads back the same.
- All that the page draws, and the rest of what its controls do, including in two tabs at once. A
  browser doesn't lock its storage, so if two tabs save within milliseconds, one change may be lost.

## The code

`site/src/rules/` has no state or views. `office.stet` keeps the register in the browser, and
`views/` draws it.

The page uses Stet's look, icons, data_table, zoomable, dialog, toasts, tooltips and MultiSelect. It
leaves out tabs, because the form's steps affect each other and need to be seen together, and panes,
because the diagram's width follows the window's height and the two columns stack on a phone. The
timeline and the week are charts, for which Stet has no part.
