# Reviews

## 2027-01-08, at 4654b6c

I drove the built page in Chromium, with real clicks and keys.

- **Figures.** For 450 random plans with faults, locks, slowest normal work and every step, the
  summary, the rows' counts, the proposal, Load and Weak spots agreed with a model that I wrote for
  this review. Every proposal fitted, each of the 196 conflicts was real, each of 724 ways out or to
  more headroom fitted just when it said so, and "Use these timeouts" set those in the table.
- **Size.** Four plans of 200 calls on 10 levels, one with its times at their limits, gave no panic.
  No report or edit took a second.
- **Entry.** I tried 60,000 and 60,001 in each time, odd numbers and names, dragging, double clicks,
  and clicking a button with an entry still being typed.
- **Saving.** I tried files that were cut short, doubled, nested or had a BOM, repeated fields or
  extreme ids, and one file twice. I also tried two tabs, New and then Undo, and a killed browser.

### Bugs

**1. Clicking a way out just after typing can change a different call from the one that it names.**
- Input: in the example checkout, open Timeouts and click "Checkout page" in the table. Type 0 as
  its Retries, and don't press Enter. Click "Drop a retry from “Take payment”".
- Right answer: Take payment goes from 1 retry to 0, since that's the button that was pressed, and
  it's still on offer after the edit. At worst, the click does nothing.
- What it did: Take payment kept its retry, and **Score risk** went from 2 retries to 1. That was
  saved with no message. A tap on a touch screen does the same.
- A double click has a like result. On "Drop a retry from “Checkout page”", it also drops the retry
  from "Place the order", and one Undo takes back only the second.

**2. A file that marks one service under two spellings loses a fault without a word.** This needs a
file that was edited by hand.
- Input: open this file.

      {"deadline": 1000, "faults": {"Shop": "down", "shop": {"slow": 2}},
       "tree": {"call": {"name": "Page", "service": "Shop"}}}

- Right answer: it's refused, or the page says which fault it dropped. README.md has those spellings
  as one service, and says that matching spellings loses no fault. A file that has "Shop" twice is
  refused, with "appears twice".
- What it did: it opened with only the usual "The plan was replaced", and said "The shopper gets the
  whole page after 40 ms". With the two faults in the other order, it's "an error after 1 ms". With
  `"shop": "healthy"` second, no fault is left at all.

### For the owner to decide

I saw each of these, and each may be what you want.

- **A coarser step can shorten a timeout.** The ticket says to round up, since a timeout that's cut
  short fails good calls. In the checkout, going from 1 ms to 10 ms shortens 9 of the 24, because the
  multiple falls from 1.40× to 1.25×. Authorize card goes from 112 ms to 100, and Queue receipt from
  26 to 20. README.md says that this can happen, but the page shows only the lower multiple. At 25,
  50 and 100 ms, the checkout is a conflict. Is that the trade that you want?
- **A browser that's killed loses the latest edits.** I changed the deadline, killed Chromium 20
  seconds later, and the earlier deadline came back, with no warning. Closing it normally kept the
  edit. README.md only says that the plan is kept in the browser.
- **A download that never arrives counts as a copy.** With downloads blocked, I edited the plan,
  pressed Download, and chose New. It didn't ask, and after a reload the plan was gone.
- **A saved plan that can't be read is out of the page's reach.** The page says so and shows the
  example, and the warning goes at the first edit. The old text stays in the browser's storage, as
  `plan.unread`, but nothing offers it as a download.
