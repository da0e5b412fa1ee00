# Sandbags Before the Water

A sandbag calculator for volunteers who want to keep a flood out of a village clinic. It stacks a
level barrier over uneven ground, and says how high they can get it in the hours left.

1. Put a peg wherever the slope changes along the barrier's line. Enter each one's height and the
   distance to the next, or drag the pegs in the drawing. Say whether each end is open or sealed
   against a wall, or make the line a ring.
2. Enter the expected water level, the time left, the bag's size, the sand, and how many people are
   filling, carrying and laying. All heights are in centimeters from one mark of your choice.
3. Read off the level that's protected, what it would take to get higher, the best division of the
   helpers, and the bags by stretch and by course. Then print it, or copy it as a text message.

The page has no server. It keeps what you enter in the browser, opens offline after the first
visit, and is in English and Urdu. It's written in Stet, whose pages are experimental.

    stet run --watch    # serves it at http://127.0.0.1:8080
    stet test           # runs the tests, some of them in Chromium
    stet prove          # proves the claims
    stet release        # writes the site to site/dist, for any static host

**It's an estimate, and not an engineer's design.** It knows nothing of seepage, currents or soft
ground. The starting rates and bag sizes are guesses. No Urdu speaker has checked the translation.

## Open questions

The brief leaves these open, and the page decides them so.

- **What to build when time or sand is short.** The plan is the highest *complete* barrier, on the
  narrower base that it needs, and not the bottom of a taller one. Leftover bags aren't planned.
- **Whether to build above an open end.** The bags still go up toward the aim, since the end may
  yet be closed. The protection is reported at the end, with a warning.
- **How wide.** A course is at least two times as wide as the height from its bottom to the crest,
  or three times if you choose that.
- **How high.** The aim is the water plus a safety margin, of at least 1 cm. Level with the water
  counts as flooded. There's a warning if the full barrier would be over 150 cm tall.

## The rules, and what's proved

These are proved for every entry that the page accepts. The claims are in site/src/rules/.

- **Protection is reported at the lowest point.** It's the lowest of the crest, the ground at an
  open end, and the top of a wall that closes an end. Wherever the ground is under water at or below
  that level, a course of bags stands at the water's surface.
- **Bags by course and by stretch add up to the same whole number.**
- **Each helper has one job, and the slowest job sets the pace.** The best division uses everyone,
  and no other division of them is faster.
- **The height can be reached.** The plan's bags fit both the time and the sand, and no higher
  barrier up to the aim would. It has no more courses than the aim calls for.
- **The base widens where the ground dips,** to at least the chosen multiple of the height, and no
  course overhangs the one below.

## What's only tested

- That the counts are the right number of bags for the barrier's shape. They're compared with laying
  the bags one by one on generated ground, and with counts by hand.
- Which advice is given, and that the extra helpers and sand that it asks for are just enough.
- Where each course begins and ends, adding and removing pegs, and reading typed numbers.
- All that the page shows. Page tests read back the figures, the tables and the three drawings, and
  try dragging, interrupted drags, undo, two tabs, full or damaged storage, and a small phone.

Opening offline was tried by hand in Chromium, and has no test. No other browser has been tried.

## Other things that you'd notice

- The ground is taken to slope evenly between pegs. Each course is rounded up to whole bags on each
  stretch, and a bag that the slope only partly needs counts as a whole one.
- The time left doesn't count down. The pace is steady from the first minute, so allow for rests in
  the rates.
- A number is taken at Enter, or when you leave its field. One that's refused stays in the field,
  with a note of the number that's still in use.
- Removing a peg leaves the others where they are. An end that moves, because a peg was removed or
  added there, is open until you seal it again.
- The limits are 26 pegs, 500 m between two, heights within 5 m of the mark, 240 hours and 999
  helpers.

## The code

In site/src/, rules/ has the arithmetic and its claims, drawing/ has the pictures' geometry, and
views/ has the page's parts, each beside its styles and tests. state.stet saves the entries, and
words.stet has all the wording, which site/catalogs/ur.json translates.

The page uses Stet's look, icons, menus, toasts, shortcuts, extra/undo and extra/data_table. It
leaves out data_table's grid, since a plain field is easier to tap on a phone than a spreadsheet's
cell, and extra/zoomable, since dragging in the drawing moves the pegs.
