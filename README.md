# Timeouts Down the Call Tree

One request to a marketplace fans out into dozens of calls to other services, each with its own
timeout and retries. This page is for the engineer who has to choose those. You outline the calls
and break a service, and it shows what the shopper gets, how the retries multiply, and where callers
give up too soon. It then proposes timeouts that fit your deadline.

## Start it

The page runs in the browser, with no server. It is written in Stet, whose pages are experimental,
and it has only been tried in Chromium. You need Stet and Node 22.15, and Chromium for the tests.

    stet run --watch    # serves the page, and prints its address
    stet test           # runs the tests
    stet prove          # proves the claims
    stet release        # writes the site to site/dist

It opens on an example checkout of 24 calls, where a slow fraud check is attempted 24 times for one
shopper.

## Try a small plan

1. **Enter the calls.** Choose New, then "Start with one call", and set the deadline to 1000. Click
   Page, and give it Shop as its service, 10 as its own work, 250 as its timeout and 1 retry. Press
   "Add call inside", and name the new call Check stock. Give it Stock as its service, 40 as its own
   work, 100 as its timeout and 2 retries.
2. **Mark a fault.** A service can be slow, down or hung. Press Slow for Stock, and slide it to 5×.
   To skip these two steps, save this as plan.json and choose Open:

   ```json
   {"deadline": 1000, "faults": {"Stock": {"slow": 5}},
    "tree": {"call": {"name": "Page", "service": "Shop", "work": 10, "timeout": 250, "retries": 1},
     "children": [{"call": {"name": "Check stock", "service": "Stock", "work": 40, "timeout": 100, "retries": 2}}]}}
   ```

3. **Read the Timeline.** The shopper gets an error after 500 ms. Page is attempted 2 times, and
   Check stock 6. The striped bars are work that runs on after a caller has left.
4. **Open Timeouts.** Page's timeout is 60 ms short, since its own work and three attempts of Check
   stock can take 310 ms. The proposal gives each service 3.82× its usual time, with 498 ms for Page
   and 153 ms for Check stock.
5. **Press "Use these timeouts".** The page now says that your timeouts fit. Stock still needs
   200 ms while it is 5× slow, so the shopper gets an error after 938 ms. Slide it to 3×, and the
   shopper gets the whole page after 130 ms, which the old timeouts wouldn't have allowed.

Two more reports help you to judge a proposal. **Load** shows the traffic that each service gets,
and **Weak spots** shows how much trouble each can have before the shopper notices. Download saves
your plan as a file.

## What is proved

A proof holds for every plan, and not just for those that someone has tried.

- **Attempt counts are exact, and include retries at every level.** The count for a call, a service
  or the whole page equals the number of entries in a log of every attempt. In that log, a call is
  tried until it is answered or has no retries left, and each retry repeats all that is beneath it.
- **A failed optional call never fails its parent, though its waiting time still counts.** A service
  only passes on an error from a required call, and never answers if one has failed.
- **Proposed timeouts fit, or a conflict is reported.** Timeouts *fit* if each covers its service's
  usual and slowest normal work, and every attempt, pause and fallback of the calls beneath it, and
  the deadline covers the top call in the same way.
- **Timeouts that fit protect the shopper,** who gets a page or an error by the deadline whatever is
  broken. A call to a healthy service never times out, however deep it is. If nothing is broken, the
  page is whole, even if every call takes its slowest normal time. It is at least a reduced page if
  every call to a broken service is optional, has a fallback, or is beneath such a call.

Each of [the rules](#the-rules) that begins with **Proved** is proved too. The proofs assume that
the code doesn't panic. They begin with a plan that has been entered or read, and they end at the
values that the rules hand to the page.

## What is only tested

Every other rule is only tested, and so is all that the page draws. That includes these links
between the proofs and what you see:

- The counts go by a call's id and a service's exact name. Giving a file's calls distinct ids, and
  deciding which spellings are one service, are only tested.
- It is only tested that the Timeouts table shows the proposed timeouts and each lock's multiple,
  that "Use these timeouts" sets them, that the finer step is offered, and that "Your timeouts fit"
  also checks the top call against the deadline.
- For the trail, it is only tested that a call's mended time is worked out rightly, that it is shown
  when it should be, and that the trail goes on to the right call.
- In Weak spots, "When down" and "When hung" use the proved rules, but it is only tested that they
  are given the right mark.
- It is only tested that the page applies the rules for faults at every edit, that a file which
  opens keeps every mark, and that a valid edit or file is accepted and does what it should.
- An overflow would panic. That none happens is only tested, with plans of 200 calls on 10 levels,
  one of which has every number at its limit.

Random edits and files check what becomes of faults. Other hard rules are checked in three ways.

- **A slow model** plays each attempt out on a clock. It checks the bars' times, the work that is
  left running, "In flight", "Wasted" and the trail. The page's summary, counts and bars are read
  back and compared with it for 30 random plans, and the list of attempts for 8.
- **A model that counts up in steps** checks the rounding of 100 random plans at each step. It
  checks every timeout when there is time for 5×, and just the top call's when there isn't.
- **Chromium** presses each kind of way out by mouse and by finger, once and twice, and with 24
  drawn entries still being typed. It also swipes from 72 drawn places on a phone's screen.

## The rules

### How a request plays out

- A service does its own work first, and then makes its calls, in sequence or in parallel. To mix
  the two, nest the calls.
- A *slow* service's usual work is multiplied. One that is *down* refuses in 1 ms. One that is
  *hung* does nothing, and lets go of the attempt at its timeout.
- A fault lasts for the whole request, so a retry never helps. The page shows what retries cost, and
  not what they would save in a passing fault. There is no jitter, and load doesn't slow a service.
- A timeout is for one attempt, and an answer that comes just as it ends is in time. Errors and
  timeouts are both retried. Nothing is ever canceled, so the calls beside a failed one run on.
- A fallback runs in the caller after the last attempt, takes its own time, and always works.
- **Proved:** At every level, each service fares as it is marked. One that is up makes all of its
  calls, except that a sequence ends with the first required call to fail. One that is down or hung
  makes none.
- **Proved:** A caller waits for exactly its attempts, its pauses and any fallback, and a service's
  time is exactly its own work plus those waits. In sequence they add up. In parallel it waits until
  the first required call fails, or else until the last call is over.
- An optional call's wait can therefore make its parent time out. With only Suggestions hung, the
  checkout's shopper gets an error.

### What the shopper gets, and why

- **Proved:** The shopper leaves if, and only if, the wait passes the deadline. Otherwise it is an
  error if the top call got no answer, a whole page if every call got one, and else a reduced page.
- **Proved:** A reduced page lists just the unanswered calls whose callers above were all answered,
  and none of them is required. For a whole page, each call in the outline was attempted just once,
  and none went to a service that is down or hung.

The *trail* under the headline leads from the top call down to the trouble. *Mended* means healthy,
with no timeout cutting anything short, and a call's mended time is for one attempt. A hung service
has no such time.

- **Proved:** When the shopper leaves, the trail stops at the first call on it that would miss the
  deadline even with all mended beneath it, however that call ended, and hands the page that time.
- The page gives that time, except that a call with none beneath it, whose timeout is within the
  deadline, just says that it timed out.
- Any trail also stops at a call that timed out, or was answered too late for the deadline, if
  mending all beneath it wouldn't change that. Otherwise it follows a required call that failed, or
  else the trouble that adds the most time.

### The proposal

A call's *slowest normal work*, such as its p99, may be left blank. Timeouts have to cover it, but
the Timeline's bars and a slow fault go by usual work.

- **Proved:** The timeouts that are named as too short are just those that don't cover their
  service's work and the calls beneath it.
- A proposal gives each service the same *main multiple* of its usual work, up to a cap of 5×, or
  its slowest normal work if that is more. A call that runs beside a longer one gets more.
- **Proved:** Each service that the main multiple is for has time for at least that multiple. Unless
  it is the cap, giving them all 0.01× more wouldn't fit after rounding.
- **Proved:** A proposal changes nothing but timeouts, and it keeps each *locked* timeout exactly.
- A proposal ignores the faults that are marked. A tight one can add load, or turn a whole page into
  an error, and the reports show that.

A lock is budgeted for with its retries, pauses and fallback. You can edit a locked timeout by hand,
and it stays locked. Locks may nest.

- The main multiple is for the calls outside every lock. If the top call is locked, it is that
  call's.
- **Proved:** Inside each lock, down to the next, each service has time for at least the largest
  multiple that fits the lock after rounding, up to the cap.
- A lock's row in the table shows that multiple, except in a conflict, when nothing is proposed.

**Round to** is a *step* of 1, 5, 10, 25, 50 or 100 ms, which is saved with the plan.

- **Proved:** Each unlocked timeout in a proposal is a whole number of steps, and at least one.
- It is rounded up, and no further than the next step. A caller covers the rounded timeouts beneath
  it, so a coarser step can lower the multiple, and some timeouts with it.
- The table, Load, Weak spots and all that the proposal says go by the rounded timeouts.
- Your own timeouts are never rounded, so neither is a lock, nor the least that a lock needs.

### Conflicts and ways out

- **Proved:** A conflict is reported only if no timeouts in whole steps that keep the locks could
  fit. It names just the locks that are too short at 1.00×, each with the least that would do.
- That least counts each lock beneath it as it stands, even one that is too short. So raising the
  inner one can raise what the outer one needs.
- Where rounded timeouts can't fit, the conflict names the step. At a deadline of 4,000 ms, the
  checkout is a conflict from 25 ms up.
- **Proved:** If only the rounding doesn't fit, a finer step is found that has a proposal.
- The page then says so, and offers the largest such step as a way out.
- A conflict's breakdown shows the calls that take the time. A locked call counts whole, with
  nothing listed beneath it, and what rounding adds to a timeout counts as that call's time.
- Retries and pauses to drop are ranked by how much they leave the deadline and the locks short, all
  together. One that helps neither isn't offered.
- Unlocking a call is a way out if that alone ends the conflict. The first three in the outline are
  offered, after any retries or pauses to drop.
- A longer deadline is never offered while a lock is too short.
- A way out, or to more headroom, changes only what it named when you pressed it. A double click or
  a double tap is one press.
- An entry that you are still typing is stored before a press, and is kept. If that moves a way out,
  or changes what it would replace or set, the press does nothing. "Use these timeouts" goes by the
  entry, and uses the proposal that follows from it.

### Load and Weak spots

- **Proved:** Load has every service, with its count of attempts, and that count times the traffic
  as its rate.
- It also has each service's concurrency and waste, and gives each figure now and with the proposal.
  A rise is marked differently from a fall. While any service is hung, it says that the real figures
  could be higher.
- **Proved:** Weak spots has a row for every service, and none comes before one that tolerates less.
  "Tolerates" is what you would get by marking just that service, with your timeouts and with the
  proposed ones. The page is whole at each whole slowdown from 1× up to the one that is given, and
  at none from there to 100×.
- Each row also has what the shopper gets with just that service down, or hung. The faults that you
  have marked are ignored, and ties go in the order of their first calls.
- Where the proposal would change an entry, Weak spots says so, and whether that is better or worse.
  A whole page is best, then a reduced page, then an error. Leaving with nothing is worst, since the
  shopper has waited out the deadline and been told nothing.
- The proposal itself says how many services would tolerate less.

### Editing

- Click a call to set its work, slowest normal work, timeout, lock, retries, pauses and fallback, or
  to add calls. Drag it, or use the arrow buttons, to nest it somewhere else.
- Below its fields is a list of the attempts that its row draws, in the order sent, with their exact
  times. Tab reaches the list, and the arrow keys scroll it. A row draws only its first 64 attempts,
  and both the row and the list say when there are more.
- Adding a call puts the cursor in its name. An addition that is refused puts it in no field.
- A finger only changes a slider once it has moved sideways, so a swipe that scrolls changes
  nothing.
- Undo goes back 200 changes, until the page is reloaded or another tab changes the plan. Slides of
  one slider, with no other change between them, are undone together.

These limits keep every count within 64 bits.

- **Proved:** No addition, move or file takes a plan past 200 calls or 10 levels, and an addition or
  a move that is refused changes nothing.
- A call has at most 9 retries, a time is at most 60,000 ms, and "Shoppers a second" is at most
  1,000,000. Each number's range is checked as it is entered or read.
- A longer time is refused with a message that names the field and gives the most. A number that is
  too large to read at all, at about 19 digits, gets the browser's words for it.

### Services and their faults

Service names that differ only in case, spacing, invisible characters or how an accent was typed are
one service. A fault is never dropped for want of a caller without your being told.

- **Proved:** Editing a call never changes how another call's service is marked. If you change its
  service, the old one's fault goes with it when no other call has either name. Otherwise no fault
  moves.
- So a call that joins an existing service fares as that service does. One Undo takes back both a
  new name and the fault that went with it.
- **Proved:** When unused faults are cleared away, just those whose service has no call go, and each
  is listed for a message.
- They are cleared after each edit, and a message names their services, as it does again on a Redo.

### Saving and files

The plan is kept in the browser, though a browser that is killed can lose the latest edits. You can
also download it and open it as JSON, in which the step is `round_to`. Until you set them, no call has
a lock or a slowest normal work, and the step is 1 ms.

- New and Open ask before they replace work that you have no copy of. You can download the plan and
  replace it, just replace it, or cancel, and Undo brings a replaced plan back.
- They don't ask if the plan is one of New's two starts, is the same as the incoming one, or is the
  last file that this tab opened or downloaded since it loaded. An earlier file doesn't count. The
  page can't tell whether a download arrived, so a blocked one still counts as a copy.
- A file is refused for an unknown field, a blank name or a number out of range. The reason is a
  whole sentence, which names the field where there is one.
- **Proved:** No file opens with a fault on a service that nothing calls. The check for a service
  that is marked twice finds one just when two marks count as one service.
- Either is a reason to refuse the file, even if the two marks agree, and the refusal names the
  service.
- A plan that is saved in the browser opens despite those two. It opens without a fault that nothing
  calls, and says so until it is next changed. With two marks on one service, it opens with the
  last.

## The code

| In site/src | What is there |
|-|-|
| rules/ | Plain functions, with their claims. promises.stet says what they add up to. |
| rules/specs/, rules/proofs/ | The proposal's spec functions, and the lemmas. |
| workspace.stet | The open plan, and every change to it. |
| workspace/ | Undo, the selection, the derived figures, and the question that New and Open ask. |
| app.stet, views/ | What the page draws. |

A file's tests are beside it. They build plans with rules/samples.tests, work the page with
views/driving.tests, and read it back with views/reading.tests. The slow model is rules/model.tests.
Keep each spec function and slow model apart from the code that it checks, however alike they look.

Of Stet's parts, the page uses the look, tree_view with its `movable`, data_table, undo, uploads,
icons, and the dialog, toasts, tabs, menus, tooltips, shortcuts and combobox widgets. It leaves out
these three:

- extra/panes would scroll on a narrow screen, where the side panel becomes a dock.
- extra/zoomable scales a whole picture, and here only time should stretch, and not the rows.
- extra/sortable isn't needed, since `movable` already reorders calls, and nests them too.
