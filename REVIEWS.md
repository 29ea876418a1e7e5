# Reviews

## 2027-01-08, at 4654b6c

I drove the built page in Chromium, with real clicks and keys.

- **Figures.** For 450 random plans with faults, locks, slowest normal work and every step, the
  summary, the rows' counts, the proposal, Load and Weak spots agreed with a model that I wrote for
  this review. Every proposal fitted, each of the 196 conflicts was real, each of 724 ways out or to
  more headroom fitted just when it said so, and "Use these timeouts" set those in the table.
- **Size.** Four plans of 200 calls on 10 levels, one with its times at their limits, gave no panic.
  No report or edit took a second.
- **Entry.** I tried 60,000 and 60,001 in each time, odd numbers and names, dragging, double clicks,
  and clicking a button with an entry still being typed.
- **Saving.** I tried files that were cut short, doubled, nested or had a BOM, repeated fields or
  extreme ids, and one file twice. I also tried two tabs, New and then Undo, and a killed browser.

### Bugs

**1. Clicking a way out just after typing can change a different call from the one that it names.**
- Input: in the example checkout, open Timeouts and click "Checkout page" in the table. Type 0 as
  its Retries, and don't press Enter. Click "Drop a retry from “Take payment”".
- Right answer: Take payment goes from 1 retry to 0, since that's the button that was pressed, and
  it's still on offer after the edit. At worst, the click does nothing.
- What it did: Take payment kept its retry, and **Score risk** went from 2 retries to 1. That was
  saved with no message. A tap on a touch screen does the same.
- A double click has a like result. On "Drop a retry from “Checkout page”", it also drops the retry
  from "Place the order", and one Undo takes back only the second.

**2. A file that marks one service under two spellings loses a fault without a word.** This needs a
file that was edited by hand.
- Input: open this file.

      {"deadline": 1000, "faults": {"Shop": "down", "shop": {"slow": 2}},
       "tree": {"call": {"name": "Page", "service": "Shop"}}}

- Right answer: it's refused, or the page says which fault it dropped. README.md has those spellings
  as one service, and says that matching spellings loses no fault. A file that has "Shop" twice is
  refused, with "appears twice".
- What it did: it opened with only the usual "The plan was replaced", and said "The shopper gets the
  whole page after 40 ms". With the two faults in the other order, it's "an error after 1 ms". With
  `"shop": "healthy"` second, no fault is left at all.

### For the owner to decide

I saw each of these, and each may be what you want.

- **A coarser step can shorten a timeout.** The ticket says to round up, since a timeout that's cut
  short fails good calls. In the checkout, going from 1 ms to 10 ms shortens 9 of the 24, because the
  multiple falls from 1.40× to 1.25×. Authorize card goes from 112 ms to 100, and Queue receipt from
  26 to 20. README.md says that this can happen, but the page shows only the lower multiple. At 25,
  50 and 100 ms, the checkout is a conflict. Is that the trade that you want?
- **A browser that's killed loses the latest edits.** I changed the deadline, killed Chromium 20
  seconds later, and the earlier deadline came back, with no warning. Closing it normally kept the
  edit. README.md only says that the plan is kept in the browser.
- **A download that never arrives counts as a copy.** With downloads blocked, I edited the plan,
  pressed Download, and chose New. It didn't ask, and after a reload the plan was gone.
- **A saved plan that can't be read is out of the page's reach.** The page says so and shows the
  example, and the warning goes at the first edit. The old text stays in the browser's storage, as
  `plan.unread`, but nothing offers it as a download.

## 2027-01-08, second review, at c1e47ee

I drove the built page in Chromium, by mouse, keys and touch, where the review above hadn't looked.
No code has changed since that one, so its two bugs are still open.

- **Explanations.** For 300 random plans, the 1,915 lists of attempts (19 of them cut at 64) agreed
  with a model that I wrote for this review. So did the table and any breakdown in each of the 205
  conflicts. The trail didn't: see bug 3.
- **Arranging.** 600 random moves, additions, removals, undos and redos each left the right outline.
  I also tried folded branches, a drag by touch, an 11th level and a 201st call.
- **Saving.** I tried full storage, Back and a frozen tab after another tab's edit, and a plan that
  another tab replaced while a call was open. Files of 50,000 calls, of 20,000 faults, in UTF-16 or
  with half a surrogate pair were each refused at once, with a reason.
- **The rest.** I tried names such as `__proto__`, markup and Hebrew, Escape and Ctrl+Z in a field,
  each sort in Load, five screen sizes, and a slider with 200 calls, at 0.4 seconds a step.

### Bugs

**3. When the shopper leaves with nothing, the trail can blame a call that isn't the reason.**
- Input: in the example checkout, set the deadline to 300.
- Right answer: the trail stops at "Checkout page". README.md says that it "stops at a call that
  would be late even with all mended beneath it", and this one would. After "Heal all", the shopper
  still leaves, and the page says "Nothing fails, but the page takes 348 ms."
- What it did: under "The shopper leaves with nothing after 300 ms", it went on through Place the
  order and Take payment to "Score risk timed out". So it sends the engineer to mend Fraud, which
  wouldn't help. With a deadline of 150 it says the same, though Score risk is first sent at 185 ms,
  after the shopper has gone.
- A second input: choose New, "Start with one call". Give Page 100 as its work and 5,000 as its
  timeout, and add a call "Ads" inside it. Set the deadline to 500, and mark Frontend as slow (10×).
  The trail is rightly "Page took 1,020 ms". Now mark Ads' service as down, and it becomes "Page
  failed › Ads refused". Ads is sent at 1,000 ms, and it's still Page's own work that loses the
  shopper.
- The shopper left in 53 of the random plans, and in 15 of those the trail went past such a call.
  The headline was right in each of the inputs above.

### For the owner to decide

- **Scrolling on a phone can change a fault.** In the checkout's dock, an upward swipe that began on
  the track of Fraud's slider took it from 20× to 77×, and that was saved.
- **A long name with no spaces pushes a conflict off a phone's screen.** Name Score risk
  `GET /api/v2/checkout/session/line_items_with_promotions`, set the deadline to 1,000 and open
  Timeouts. The page is 473 pixels wide on a screen of 390, so you have to scroll sideways.
- **A refused "Add call inside" still puts the cursor in the selected call's name.** At the 10th
  level, I clicked it, typed "New" and pressed Enter, and the call "L10" became "L10New". The
  refusal's message did show.
- **New doesn't ask about work that only Redo has.** Edit the example, undo the edit, and choose
  "Start with one call". It doesn't ask, and the edit can't be redone.
- **"Shoppers a second" doesn't say what its limit is.** 1,000,001 gets only "This isn't valid", the
  message that the last ticket had mended for times.
