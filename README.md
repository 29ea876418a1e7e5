# Timeouts Down the Call Tree

An outline of the service calls behind one marketplace page. It shows how retries multiply, and
where callers give up too soon. It runs in the browser, with no server, and is written in Stet,
whose pages are experimental. It has only been tried in Chromium.

    stet run --watch    # serves the page, and prints its address
    stet test           # runs the tests, which need Node 22.15 and Chromium
    stet prove          # proves the claims
    stet release        # writes the site to site/dist

## Using it

It opens on a checkout of 24 calls, where a slow fraud check is attempted 24 times for one shopper.

- **Break something.** Mark a service as slow, down or hung. The **Timeline** redraws, with what the
  shopper gets on top. Striped bars are work that runs on after a caller has left.
- **Edit.** Click a call to set its work, timeout, retries, pauses and fallback, or to add calls.
  Drag it, or use the arrow buttons, to nest it somewhere else.
- **Timeouts** marks those that are too short, and proposes ones that fit the deadline. If none can,
  it shows the conflict, the calls that take the time, and ways out.
- **Load** has each service's attempts, rate, concurrency and waste, now and with the proposal.

The plan is kept in the browser, and can be downloaded and opened as JSON. Undo goes back 200
changes, until the page is reloaded or another tab changes the plan.

## The rules

The rules are in site/src/rules. The proofs are about calls that return. That nothing overflows is
only tested, with the largest plan.

**Attempt counts are exact, and include retries at every level.**
It's proved that the count for a call, a service or the whole page equals the number of entries in
a log of every attempt, where each retry repeats all that's beneath it. That the right calls are
made and retried is only tested, against a slow model that plays each attempt out on a clock.

**A failed optional call never fails its parent, though its waiting time still counts.**
It's proved that a service only passes on an error from a required call, and that its time includes
the wait for each call that it makes. The exception is that in parallel, a required call's failure
ends the wait for the others. Since the wait counts, it can make the parent miss its own timeout.

**Proposed timeouts fit within their parent's, including retries and pauses, or the conflict is
shown.** These are proved:
- Each proposed timeout covers the service's usual work, and every attempt, pause and fallback of
  the calls beneath it. The top call fits the deadline in the same way. Only timeouts change.
- A conflict is reported only if no timeouts at all could fit.
- With timeouts that fit, the shopper gets a page or an error by the deadline whatever is broken, a
  call to a healthy service never times out, and the page is answered if nothing is broken.
- Some timeout is reported as too short if, and only if, one doesn't cover what's beneath it. Which
  ones are named is only tested.

**Only tested:** the bars' exact times, the work that's left running, the load beyond its attempt
counts, the headroom, a conflict's breakdown and ways out, editing, saving, and all that's drawn.

## What the brief left open

- A service does its own work first, and then makes its calls. To mix sequence and parallel, nest.
- *Slow* multiplies a service's own work. *Down* refuses in 1 ms. *Hung* does nothing, and holds the
  attempt until its timeout.
- A fault lasts for the whole request, so a retry never helps. The page shows what retries cost, and
  not what they'd save in a passing fault. There's no jitter, and load doesn't slow a service.
- A timeout is for one attempt, and an answer that comes just as it ends is in time. Errors and
  timeouts are both retried. Nothing is ever canceled.
- A fallback runs in the caller after the last attempt, takes its own time, and always works.
- A proposal gives each service the same multiple of its usual time, as large as fits, up to 5×,
  and more to a call that runs beside a longer one. It ignores the faults that are marked. A tight
  one can add load, and the Load report shows that.
- So that every count fits in 64 bits, a plan has at most 200 calls, 10 levels and 9 retries a call,
  and an entered time is at most 60,000 ms. A row draws its first 64 attempts, and says so.

## Stet's parts

The page uses the look, tree_view with its `movable`, data_table, undo, uploads, icons, and the
dialog, toasts, tabs, menus, tooltips, shortcuts and combobox widgets. It leaves out:
- extra/panes, since the side panel becomes a dock on a narrow screen, where panes would scroll.
- extra/zoomable, which scales a whole picture. Here only time should stretch, and not the rows.
- extra/sortable, since `movable` already reorders calls, and nests them too.
