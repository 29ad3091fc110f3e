# Reviews

## 8 January 2027, at 05ec823 (after Undo closing)

I drove the built page in Chromium with its clock set. I tried undoing beside other work, at the end
of the hours and in an earlier version's register; double clicks, Back with a question open, two tabs,
full storage and damaged registers; odd names and addresses; A4 printouts, including 72 hours over the
autumn clock change; and registers of 1,000 short or 130 long permits, which open in under 2 s. In 270
random approvals and steps on site, the totals, locks, records and customers' acceptances agreed with a
separate model. No proved rule failed.

Each case begins on Monday 1 March 2027, from the saved samples.

### Bugs

**1. An undoing cuts the power to racks, in an outage that the engineer was never shown or asked about.**

- Input: on Monday, acknowledge and finish WP-1045 for PDU 1B, with B8, on Tuesday, 10:00–12:00. Start
  WP-1041 at 08:05 on Tuesday, and hand it back at 09:20. Approve WP-1045, which now shows 0 racks that
  lose power, and so asks no question. Start it at 10:00. At 10:05, undo WP-1041's closing.
- Right: the engineer is told that racks 102, 103 and 104 will lose power, and confirms that, before
  A8 is to be opened. README.md allows an outage "once its customers have accepted it and the engineer
  has confirmed it". The customers did accept this one on Monday, but no engineer confirmed it.
- Seen: WP-1041's page shows 1 rack that loses power, and the question mentions no outage and no other
  permit. After the yes it says "Open and lock A8.", the count is 4, and the site now has racks 101 to
  104 with no power.

**2. A second damaged register can't be downloaded once anything is saved.**

- Input: type "First" in WP-1044's Company, cut the end off the stored `register`, and reload. Leave the
  notice up. Type "Second" there, start WP-1041 on Tuesday, cut the register again, and reload. Type
  "Third", and press **Download them**.
- Right: the register with "Second" and WP-1041's lock is on offer. README.md says that the page
  "offers the old register as a download until someone deletes it".
- Seen: the download has only the older register, with "First", and nothing says that there's another.
  **Delete them** then ends the notice. The newer one stays in storage, where the page can't download
  it, and neither that button nor **Start over** removes it.

**3. Starting over that can't be saved still deletes the unreadable permits.**

- Input: cut the end off the stored `register`, reload, and type in WP-1044. Start WP-1041 on Tuesday
  and hand it back. It says to leave A8 open, as the permits that couldn't be read may have a lock on
  it. With storage refusing every save, press **Start over** and **Delete all**.
- Right: nothing changes. README.md says that starting over that can't be saved doesn't happen, and
  that "every permit stays as it was".
- Seen: the page says only "The samples weren't put back". The unreadable permits are gone for good,
  and WP-1041, which is still Closed, now says "A8 is free to close."

### For the owner to decide

These follow from what README.md says, and I saw each of them.

- **A refused undoing leaves a working crew with no lock.** Hand back WP-1041 by mistake at 09:20, and
  approve PDU 1B, with B8, for 11:00–13:00. The undoing is refused. Only a passing message says that the
  crew must not be at work, and the page goes on saying "A8 is free to close." That's the harm that
  the ticket set out to end, and the ticket names no such refusal.
- **An undoing is refused for an outage that can no longer happen.** Hand back WP-1041 at 08:20. Approve
  PDU 1B, with B8, for 09:00–10:00, and close that as unused. At 10:30 the undoing is refused because
  racks 102 to 104 "would have no power" from 09:00, though that hour is over and B8 was never opened.
- **An undoing can make two crews share a breaker, with no reminder to tell the other.** Approve PDU 1A,
  with A8, in WP-1041's freed hours, and then undo. The warning appears on screen, but the other crew's
  printed copy has none. An approval reminds the engineer of that, and an undoing doesn't.
- **A full browser can't hand back a permit.** The save is refused, and the lock stays on. Old approved
  permits can't be deleted except by starting over. A 72-hour permit can take 35 KB of about 5 MB.
- **Going back to the version before undoing loses data.** Its first save erased a closing and an
  undoing from WP-1042's record. After an undoing beside PDU 2A work in the freed hours, it took the whole
  register as damaged, and that can't be loaded back. README.md warns only of the first, and of old
  tabs, though a tab that I left open on that version saved nothing.
- **A tab with an unsaved edit misses another tab's undoing.** It finished WP-1044 showing 1 rack that
  loses power, where there were 5. It couldn't save that, or approve it.

## 8 January 2027, at e70269c (a second look, at the same code)

I drove the built page in Chromium with its clock set, and looked where the review above didn't. I tried
the request form with real keys (crew names, the breaker search, half-typed and far-off dates, composed
text), taps and drags on the diagram, a phone's width, sorting and searching the tables, the download
over the spring clock change, and printing in landscape, in dark mode and with 155 permits. I also tried
overdue work, blocked storage, damaged registers of 3 and 5 MB, and typing in a large register with a
second tab open. No proved rule failed. I didn't try the bugs above again.

Each case begins on Monday 1 March 2027, from the saved samples, unless it says otherwise.

### Bugs

**1. With a large register, a second tab erases a start that was saved seconds earlier, and its lock.**

- Input: add 1,000 approved 8-hour permits on earlier days (4.5 MB). I copied WP-1043 in the stored
  `register`, with its acknowledgments for its last hour. At 08:05 on Tuesday, open All permits in one
  tab and WP-1044 in another. In WP-1044, type 90 characters into Work to be done, five a second. Follow
  its link to WP-1041 and start that, which then says "Open and lock A8." Wait 5 seconds, go to the
  first tab, and press **New request**.
- Right: there's a new draft, and WP-1041 keeps its lock and its record. README.md says that "a lock
  comes off only when its own permit is handed back, or by starting over", and that no step is ever
  removed. It allows a lost change only "if two tabs save in the same instant". Here one person did one
  thing after another.
- Seen: the first tab hangs for about 10 seconds, and then makes the draft. In storage and in the other
  tab, WP-1041 is Approved again, with no start. The site now says "There are no locks on any breaker.",
  and the end of the typed text is gone too. Neither tab has a warning.
- It happened in all four tries at that size, with waits of 1 to 5 seconds, and with 700 permits and a
  wait of 2. With 155 or 500 it didn't, at this machine's full speed. With 155 and Chromium's CPU slowed
  four times, it happened after a wait of 1 second, and not after 3.

**2. The crew's list drops people who share a name, and splits a name at its comma.**

- Input: in WP-1044's Rest of the crew, enter "Seán Murphy" twice, and then "Walsh, Pat" and "Walsh,
  Mary", each with Enter. Open B7, acknowledge and finish.
- Right: the permit lists those four people, or the form says why it didn't take one. SPEC.md has the
  contractor enter the crew, and the engineer confirms at the hand-back that it's clear.
- Seen: the second Seán Murphy and the second Walsh vanish, with no message. The finished permit has
  "Lukas Petraitis, Seán Murphy, Walsh, Pat and Mary".

**3. Searching the exposures for rack 202 gives every row.**

- Input: open B7 on WP-1044, acknowledge and finish. Type 202 in the search of Exposures by hour.
- Right: the 6 rows that have rack 202, just as 102, 203 and 204 each give their 6.
- Seen: all 40 rows, beginning with other customers' outages. Rack 202 never loses power in this permit.

### For the owner to decide

I saw each of these. README.md or a test allows the first four.

- **An overrun can prolong an outage past what was accepted, while the permit shows none.** Approve
  PDU 1B, with B8, for Tuesday, 11:00–16:00, so that its customers accept an outage until 12:00. Start
  WP-1041 and then that, and leave both. At 13:00 its page has rack 101 as Protected and 102 to 104 on
  one feed, and the site now has all four with no power. The overdue notice names no rack or customer.
- **A breaker that's shared with an overdue permit brings no warning.** Leave WP-1041 started. At 12:10,
  book PDU 1A, with A8, for 12:00–14:00. Neither permit has the shared-breaker warning, and the engineer
  isn't told to inform the first crew. Once both have a lock on A8, WP-1041's page still says "No other
  approved work shares these hours", and doesn't mention the second crew.
- **A date or length that isn't on offer is dropped with no message, and the request still finishes.**
  On WP-1044, isolated and acknowledged, type 5 March with the year as 27, or 96 in Length, and press
  **Finish request**. It goes to the engineer for 2 March, 10:00–16:00.
- **New request in two tabs gives both the same draft.** If one tab is asking "Discard WP-1045?" of its
  empty draft, its yes deletes all that the other has filled in and had acknowledged meanwhile.
- **Unsaved samples move a day at midnight, even while they're being read.** On a first visit at 23:59
  on Monday, WP-1043 is for Wednesday. A minute later it's for Thursday, with the same acknowledgments,
  and is approved for that day.
- **Move clear of it can offer a start that has passed.** At 14:10 on Tuesday, WP-1044 offers 12:00 that
  day, and then says "That start has already passed."
