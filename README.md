# Timeouts Down the Call Tree

An outline of the service calls behind one marketplace page. It shows how retries multiply, and
where callers give up too soon. It runs in the browser, with no server, and is written in Stet,
whose pages are experimental. It has only been tried in Chromium.

    stet run --watch    # serves the page, and prints its address
    stet test           # runs the tests, which need Node 22.15 and Chromium
    stet prove          # proves the claims
    stet release        # writes the site to site/dist

## Using it

It opens on a checkout of 24 calls, where a slow fraud check is attempted 24 times for one shopper.

- **Break something.** Mark a service as slow, down or hung. The **Timeline** redraws, with what the
  shopper gets on top. Striped bars are work that runs on after a caller has left.
- **Edit.** Click a call to set its work, slowest normal work, timeout, lock, retries, pauses and
  fallback, or to add calls. Drag it, or use the arrow buttons, to nest it somewhere else. Below its
  fields is a list of the attempts that its row draws, in the order sent, with their exact times.
  Tab reaches the list, and the arrow keys scroll it. Adding a call puts the cursor in its name, and
  an addition that's refused puts it in no field.
- **Timeouts** marks those that are too short, and proposes ones that fit the deadline. If none can,
  it shows the conflict, the calls that take the time, and ways out.
- **Load** has each service's attempts, rate, concurrency and waste, now and with the proposal. A
  figure that would rise is marked differently from one that would fall. While any service is hung,
  it says that the real figures could be higher.
- **Weak spots** tries each service alone, and ignores the faults that are marked. It gives the
  largest whole slowdown, from 1× to 100×, that leaves the page whole, and what the shopper gets
  when the service is down or hung. Where the proposal would change one of those, it says so, and
  whether that's better or worse. The service that tolerates least is first, and ties go in the
  order of their first calls. The proposal itself says how many services would tolerate less.

**Slowest normal work,** such as a p99, is blank or 0 to 60,000 ms. A timeout has to cover the
larger of that and the usual work. A proposal leaves a service its multiple of usual work, or its
slowest normal work if that's more. The Timeline's bars and a slow fault go by usual work.

**A locked timeout** is one that a proposal keeps exactly, and budgets for with its retries, pauses
and fallback. You can still edit it by hand, and it stays locked.
- Inside a lock, its service and the unlocked calls beneath it get the largest multiple that fits,
  up to 5×, which its row in the table shows. Locks may nest.
- The main multiple is for the calls outside every lock. If the top call is locked, it's that call's.
- A lock that's too short even at 1.00× is a conflict. Each is named, with the least timeout that
  would do, and no longer deadline is offered.
- In a conflict's breakdown, a locked call counts whole, with nothing listed beneath it.
- Unlocking a call is a way out if that alone ends the conflict. The first three in the outline are
  offered, after any retries or pauses to drop.

Older plans, new calls and the example have no locks and no slowest normal times.

**Round to,** in Timeouts, is a step of 1, 5, 10, 25, 50 or 100 ms. Each timeout that the proposal
picks is rounded up to a whole number of steps, and is at least one. The table, Load, Weak spots and
all that the proposal says go by those timeouts. Your own can still be any whole number.
- Rounded timeouts still fit. A caller covers the rounded timeouts beneath it, and the multiple is
  the largest that fits after rounding. So a coarser step can lower it, and some timeouts with it.
- A lock is your own timeout, so neither it nor the least that it needs is rounded. The unlocked
  calls inside it are.
- If no timeouts in whole steps fit, that's a conflict, which names the step. If a finer step would
  fit, it says so, and the largest such step is a way out.
- In a conflict's breakdown, what rounding adds to a call's timeout counts as that call's time.
- The step is part of the plan, as `round_to` in its file. Older plans and New's starts have 1 ms.

**A way out, or to more headroom, changes only what it named when you pressed it.** An entry that
you're still typing is stored first, and kept. If that moves the way out, or changes what it would
replace or set, the press does nothing. A double click or a double tap is one press. "Use these
timeouts" also stores such an entry first, and then uses the proposal that follows from it.

A typed time above 60,000 ms is refused, with a message that names the field and gives that as the
most. A number that's too large to read at all, at about 19 digits, gets the browser's words for it.

The plan is kept in the browser, and can be downloaded and opened as JSON. Undo goes back 200
changes, until the page is reloaded or another tab changes the plan. Slides of one slider, with no
other change between them, are undone together. A finger only changes a slider once it has moved
sideways, so a swipe that scrolls changes nothing.

Three limits to know of:
- A browser that's killed can lose the latest edits.
- The page can't tell whether a download arrived, so a blocked one still counts as a copy.
- "Shoppers a second" is at most 1,000,000.

**New and Open never replace work that you have no copy of unless you agree.** You can download the
plan and replace it, just replace it, or cancel, and Undo brings a replaced plan back. They don't
ask if the plan is one of New's two starts, is the same as the incoming one, or is the last file
that this tab opened or downloaded since it loaded. Only that one file counts, not an earlier one.

**A fault is never dropped for want of a caller without your being told.**
- When a service's only call is given a service name that no other call has, the fault goes with it.
  One Undo takes back both.
- If other calls still use the old service, its fault stays with them. A call that joins an existing
  service fares as that service does.
- When an edit, or a Redo of it, leaves a marked service with no calls, the fault goes, and a
  message names the service.
- A file with a fault on a service that nothing calls is refused, naming the service. A plan that's
  saved in the browser opens without such a fault, and says so until it's next changed.

A file that marks one service more than once is refused, naming the service, even if the marks
agree. It's also refused for an unknown field, a blank name or a number out of range. The reason is
a whole sentence, which names the field where there is one. Service names that differ only in case,
spacing, invisible characters or how an accent was typed are one service. A plan that's saved in the
browser with two marks on one service opens with the last.

## The rules

The rules are in site/src/rules, and promises.stet there says what they add up to.

**Attempt counts are exact, and include retries at every level.** These are proved:
- At every level, each service fares as it's marked. One that's up makes all of its calls, except
  that a sequence ends with the first required call to fail. One that's down or hung makes none.
- The count for a call, a service or the whole page equals the number of entries in a log of every
  attempt. There, a call is tried until it's answered or has no retries left, and each retry repeats
  all that's beneath it.
- The load has every service, with that count, and that count times the traffic as its rate.

**A failed optional call never fails its parent, though its waiting time still counts.** These are
proved, for every level:
- A service only passes on an error from a required call, and never answers if one has failed.
- A caller waits for exactly its attempts, its pauses and any fallback.
- A service's time is exactly its own work plus those waits. In sequence they add up. In parallel it
  waits until the first required call fails, or else until the last call is over.

**Proposed timeouts fit within their parent's, including retries and pauses, or the conflict is
shown.** Timeouts *fit* if each covers the service's usual work and its slowest normal work, and
every attempt, pause and fallback of the calls beneath it, and the deadline covers the top call in
the same way. These are proved:
- The proposed timeouts fit, each lock is kept exactly, and nothing but timeouts is changed. Each
  unlocked timeout is a whole number of steps, and at least one.
- Each service that the main multiple is for has time for at least that multiple of its usual work.
  Unless that's the cap of 5×, giving them all 0.01× more wouldn't fit after rounding.
- Inside each lock, down to the next, each service has time for at least the largest multiple that
  fits the lock after rounding, up to the cap.
- A conflict is reported only if no timeouts in whole steps that keep the locks could fit. It names
  just the locks that are too short at 1.00×, each with what it needs.
- If only the rounding doesn't fit, a finer step is found that has a proposal.
- With timeouts that fit, the shopper gets a page or an error by the deadline whatever is broken,
  and a call to a healthy service never times out, however deep it is. If nothing is broken, the
  page is whole, even if every call takes its slowest normal time.
- With timeouts that fit, the shopper gets at least a reduced page if every call to a broken service
  is optional, has a fallback, or is beneath such a call.
- The timeouts that are named as too short are just those that don't cover their service's
  work and the calls beneath it.

These parts are only tested:
- that the cap is 5×, and that no proposed timeout is rounded further than the next step;
- that the table shows the proposed timeouts and each lock's multiple, that "Use these timeouts"
  sets those timeouts, and that the page offers the finer step;
- that "Your timeouts fit" also checks your top call against the deadline.

**What the shopper gets** is proved too. The shopper leaves if, and only if, the wait passes the
deadline. Otherwise it's an error if the top call got no answer, a whole page if every call got one,
and else a reduced page. That lists just the unanswered calls whose callers above were all answered,
and none of them is required. For a whole page, each call in the outline was attempted just once,
and none went to a service that's down or hung.

**When the shopper leaves, the trail never goes past a call that would miss the deadline anyway.**
That's proved at every level, and so is that the trail hands the page that call's time. Working out
the time with all mended beneath a call is only tested, against the slow model, and so is which
call the trail goes to next.

**Each entry in Weak spots is what you'd get by marking just that service.** That's proved for
"Tolerates", with your timeouts and the proposed ones: the page is whole at each slowdown up to the
one that's given, and at none from there to 100×. It's also proved that every service has a row, and
that none comes before one that tolerates less. "When down" and "When hung" use the proved rules
above, but that they're given the right mark is only tested. So are the order of ties, the words
"better" and "worse", and the count beside the proposal.

**What becomes of a fault** is partly proved:
- Editing a call never changes how another call's service is marked. If its old service had a fault,
  the new one gets that when no other call has either name. Otherwise no fault moves.
- When unused faults are cleared away, just those whose service has no call go, and each is listed
  for a message. A file that opens has no such fault.
- The check for a service that's marked twice finds one just when two marks count as one service.
  Which spellings count as one is only tested.

That the page follows those rules at every edit, and shows the message or refuses the file, is only
tested, on random edits and files. So is that a file that opens keeps every mark, however it's
spelled.

**The limits** of 200 calls and 10 levels are checked whenever a call is added or moved, or a plan is
read. It's proved that none of those gets past the check, and that an addition or a move that's
refused changes nothing. A number's range is checked as it's entered or read.

### Where the proofs stop

They assume that the code doesn't panic. They begin with a plan that has been entered or read, and
end at the values that the rules hand to the page.

- **Telling calls and services apart.** The counts go by a call's id and a service's exact name.
  That a file's calls get distinct ids, and that spellings of a service are matched, is only tested.
- **Overflow** is checked at run time, where it would panic. That it doesn't happen is only tested,
  with two plans of 200 calls on 10 levels. The heavier has one slow service, and every number at
  its limit. Its test reads back the summary's totals, the conflict, and the attempts, rate, "In
  flight" and "Wasted".
- **Tested against a slow model** that plays each attempt out on a clock: the bars' times, the work
  that's left running, "In flight", "Wasted" and the trail down to the trouble. For 30 random plans
  and a few written ones, the summary, the rows' counts and the bars are also read back from the
  page and compared with it. So are the times in the list of attempts, for 8 random plans.
- **Older plans.** That a plan with no locks or slowest normal times keeps its figures is tested
  at a step of 1 ms, against those that were recorded before, for the checkout and 300 random plans.
- **Rounding no further than the next step** is tested against a model that counts up in steps, for
  100 random plans at each step. That checks every timeout when there's time for 5×, and just the
  top call's when there isn't.
- **Pressing a way out** is tested in Chromium, for each kind, by mouse and by finger, once and
  twice, and with 24 drawn entries still being typed. The plan is compared with the button's words.
- **A swipe that scrolls** is tested in Chromium, from 72 drawn places on a phone's screen.
- **Otherwise only tested:** the lanes and the axis, the extra time for a call beside a longer one,
  a conflict's breakdown and ways out, that a valid edit or file is accepted and does what it
  should, when New and Open ask, the wording of a refusal, the marks for a rise and a fall, undo,
  saving, and all else that's drawn.

## The rules that the brief left open

- A service does its own work first, and then makes its calls. To mix sequence and parallel, nest.
- A required call that fails ends a parallel wait at once, and the calls beside it run on.
- An optional call's wait can make its parent time out. With only Suggestions hung, the example's
  shopper gets an error.
- *Slow* multiplies a service's own work. *Down* refuses in 1 ms. *Hung* does nothing, and lets go
  of the attempt at its timeout.
- A fault lasts for the whole request, so a retry never helps. The page shows what retries cost, and
  not what they'd save in a passing fault. There's no jitter, and load doesn't slow a service.
- A timeout is for one attempt, and an answer that comes just as it ends is in time. Errors and
  timeouts are both retried. Nothing is ever canceled.
- A fallback runs in the caller after the last attempt, takes its own time, and always works.
- When the shopper leaves, the trail under the headline stops at the first call on it that would
  miss the deadline even with all mended beneath it, however that call ended, and gives that time.
  *Mended* is healthy, with no timeout cutting anything short, and the time is for one attempt. A
  hung service has no time to give. A call with none beneath it, whose timeout is within the
  deadline, just says that it timed out.
- Any trail also stops at a call that timed out, or was answered too late for the deadline, if
  mending all beneath it wouldn't change that. Otherwise it follows a required call that failed, or
  else the trouble that adds the most time.
- A proposal gives each service the same multiple of its usual time, as large as fits, up to 5×,
  and more to a call that runs beside a longer one. It ignores the faults that are marked. A tight
  one can add load, or turn a whole page into an error, and the reports show that.
- The least timeout for a lock counts each lock beneath it as it stands, even one that's too short.
  So raising the inner one can raise what the outer one needs. No lock shows a multiple during a
  conflict, since nothing is proposed.
- In a conflict, the retries and pauses to drop are ranked by how much they leave the deadline and
  the locks short, all together. One that helps neither isn't offered.
- Where round timeouts can't fit, the page shows a conflict. It never proposes one that's off the
  step, or that's too short. At a deadline of 4,000 ms, the example is a conflict from 25 ms up.
- In Weak spots, a whole page is best, then a reduced page, then an error. Leaving with nothing is
  worst, since the shopper has waited out the deadline and been told nothing.
- So that every count fits in 64 bits, a plan has at most 200 calls, 10 levels and 9 retries a call,
  and an entered time is at most 60,000 ms. A row draws its first 64 attempts, the list has the
  same ones, and both say so.

## Stet's parts

The page uses the look, tree_view with its `movable`, data_table, undo, uploads, icons, and the
dialog, toasts, tabs, menus, tooltips, shortcuts and combobox widgets. It leaves out:
- extra/panes, since the side panel becomes a dock on a narrow screen, where panes would scroll.
- extra/zoomable, which scales a whole picture. Here only time should stretch, and not the rows.
- extra/sortable, since `movable` already reorders calls, and nests them too.
