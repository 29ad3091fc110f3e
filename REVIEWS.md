# Reviews

## 8 January 2027, at 05ec823 (after Undo closing)

I drove the built page in Chromium with its clock set. I tried undoing beside other work, at the end
of the hours and in an earlier version's register; double clicks, Back with a question open, two tabs,
full storage and damaged registers; odd names and addresses; A4 printouts, including 72 hours over the
autumn clock change; and registers of 1,000 short or 130 long permits, which open in under 2 s. In 270
random approvals and steps on site, the totals, locks, records and customers' acceptances agreed with a
separate model. No proved rule failed.

Each case begins on Monday 1 March 2027, from the saved samples.

### Bugs

**1. An undoing cuts the power to racks, in an outage that the engineer was never shown or asked about.**

- Input: on Monday, acknowledge and finish WP-1045 for PDU 1B, with B8, on Tuesday, 10:00–12:00. Start
  WP-1041 at 08:05 on Tuesday, and hand it back at 09:20. Approve WP-1045, which now shows 0 racks that
  lose power, and so asks no question. Start it at 10:00. At 10:05, undo WP-1041's closing.
- Right: the engineer is told that racks 102, 103 and 104 will lose power, and confirms that, before
  A8 is to be opened. README.md allows an outage "once its customers have accepted it and the engineer
  has confirmed it". The customers did accept this one on Monday, but no engineer confirmed it.
- Seen: WP-1041's page shows 1 rack that loses power, and the question mentions no outage and no other
  permit. After the yes it says "Open and lock A8.", the count is 4, and the site now has racks 101 to
  104 with no power.

**2. A second damaged register can't be downloaded once anything is saved.**

- Input: type "First" in WP-1044's Company, cut the end off the stored `register`, and reload. Leave the
  notice up. Type "Second" there, start WP-1041 on Tuesday, cut the register again, and reload. Type
  "Third", and press **Download them**.
- Right: the register with "Second" and WP-1041's lock is on offer. README.md says that the page
  "offers the old register as a download until someone deletes it".
- Seen: the download has only the older register, with "First", and nothing says that there's another.
  **Delete them** then ends the notice. The newer one stays in storage, where the page can't download
  it, and neither that button nor **Start over** removes it.

**3. Starting over that can't be saved still deletes the unreadable permits.**

- Input: cut the end off the stored `register`, reload, and type in WP-1044. Start WP-1041 on Tuesday
  and hand it back. It says to leave A8 open, as the permits that couldn't be read may have a lock on
  it. With storage refusing every save, press **Start over** and **Delete all**.
- Right: nothing changes. README.md says that starting over that can't be saved doesn't happen, and
  that "every permit stays as it was".
- Seen: the page says only "The samples weren't put back". The unreadable permits are gone for good,
  and WP-1041, which is still Closed, now says "A8 is free to close."

### For the owner to decide

These follow from what README.md says, and I saw each of them.

- **A refused undoing leaves a working crew with no lock.** Hand back WP-1041 by mistake at 09:20, and
  approve PDU 1B, with B8, for 11:00–13:00. The undoing is refused. Only a passing message says that the
  crew must not be at work, and the page goes on saying "A8 is free to close." That's the harm that
  the ticket set out to end, and the ticket names no such refusal.
- **An undoing is refused for an outage that can no longer happen.** Hand back WP-1041 at 08:20. Approve
  PDU 1B, with B8, for 09:00–10:00, and close that as unused. At 10:30 the undoing is refused because
  racks 102 to 104 "would have no power" from 09:00, though that hour is over and B8 was never opened.
- **An undoing can make two crews share a breaker, with no reminder to tell the other.** Approve PDU 1A,
  with A8, in WP-1041's freed hours, and then undo. The warning appears on screen, but the other crew's
  printed copy has none. An approval reminds the engineer of that, and an undoing doesn't.
- **A full browser can't hand back a permit.** The save is refused, and the lock stays on. Old approved
  permits can't be deleted except by starting over. A 72-hour permit can take 35 KB of about 5 MB.
- **Going back to the version before undoing loses data.** Its first save erased a closing and an
  undoing from WP-1042's record. After an undoing beside PDU 2A work in the freed hours, it took the whole
  register as damaged, and that can't be loaded back. README.md warns only of the first, and of old
  tabs, though a tab that I left open on that version saved nothing.
- **A tab with an unsaved edit misses another tab's undoing.** It finished WP-1044 showing 1 rack that
  loses power, where there were 5. It couldn't save that, or approve it.
