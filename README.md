# Sandbags Before the Water

This page is a sandbag calculator for volunteers who want to keep a flood out of a village clinic.
It stacks a level barrier over uneven ground, and says how high they can get it in the hours left.
It has no server, opens offline after the first visit, and is in English and Urdu.

**It's an estimate, and not an engineer's design.** It knows nothing of seepage, currents or soft
ground, and its starting rates and bag sizes are guesses.

## Running it

The page is written in Stet, whose pages are experimental.

    stet run --watch       # serves it at http://127.0.0.1:8080
    stet test              # runs the tests, some of them in Chromium
    stet test --scripts    # also opens the built site offline, which needs Python 3.10
    stet prove             # proves the claims
    stet release           # writes the site to site/dist, for any static host

Host it over HTTPS, since a browser won't keep it for offline use otherwise.

## Getting a plan

Put a peg wherever the slope changes along the barrier's line, and enter its height and the distance
to the next, or drag it in the drawing. Then enter the water, the time, the bags, the sand and the
helpers. All heights are in centimeters from one mark of your choice. Try this on a first visit:

1. Under "Start from…", choose "Two pegs on flat ground", and press "Add a peg". Enter 7 m from A to
   B, 14 m from B to C, and 25 cm for "Expected level". The page says "The water gets in", since
   both ends are open.
2. Tick both ends as sealed, and enter 120 cm for each wall's top. Now it says "In 10 h, protected
   to 40 cm" and "The water stays out". That takes 600 bags, 5.3 m³ of sand and 6 h 15 min, with 200
   bags on A–B and 400 on B–C.
3. Enter 4 hours for "Time left". The level falls to 30 cm, which is "Above the water, but only
   just". Press "Divide them" to get 15 people filling, 9 carrying and 6 laying, and it's 40 cm
   again.
4. Later, press "Record progress", choose "Courses 1 to 2", press "Mark as finished", and save with
   2 hours left. "Protected now" is 20 cm, with 420 bags laid and 180 to lay.

You can then print the plan, or copy it as a text message.

## What's proved, and what's only tested

**A paragraph below that begins "Proved" holds for every entry that the page accepts. The other
rules are only tested.** It's also proved that working out the plan, the advice, the spares and the
playback's level never panics.

The proofs begin with the numbers that were taken from the fields, and end with those that are
handed to the views. They take the ground to be straight between pegs, and a bag to be a box that
keeps its size. Looking up a course's width in the record is only tested, so with a record the
proofs hold for the widths that were looked up. Nothing checks that those bags are really down.

Tests cover what lies on either side: reading what's typed, passing each change to the rules, and
showing their answers in the right places, words and colors. They read back the figures, tables,
drawings and message, and compare the counts with laying the bags one by one. They also try drags,
Undo, two tabs, full or damaged storage, a killed browser, and a missing network or a failing host.

Only Chromium has been tried, with no real phone, printer or Urdu font. No Urdu speaker has read the
translation.

## The rules

A *course* is one layer of bags, a *stretch* runs between two pegs, and the *crest* is the barrier's
top. The *aim* is the water plus a margin of at least 1 cm, and the *full barrier* is the lowest
that reaches it. *Laid* bags are those in the *record*, which says what's already down, and a
barrier *stands* if it lacks no bag.

### The barrier

*Proved.* The first course starts at the lowest peg's level. Each course has the fewest bags across
that make it at least twice as wide as the height from its bottom to the crest, or three times if
you choose, so the base widens in a dip and nothing overhangs. On each stretch it has the fewest
whole bags that cover all the ground below its top. "Where, from peg A" lists just that ground, to
the centimeter, and the bags are enough for its total length. Bags by course and by stretch add up
to the same whole number, whether they're laid, to lay or with spares.

*Proved.* The plan is the highest complete barrier, up to the full one, whose missing bags fit both
the time and the sand that's left. It's never lower than the barrier that stands, even if the aim
is. It stops short exactly when the time or the sand doesn't cover what the full barrier lacks.

So a short plan has the narrower base that it needs, and leftover bags aren't planned. Each listed
place can be laid with whole bags. Many close pegs count a few more, since each stretch rounds up.

### The verdict

*Proved.* Protection is reported at the lowest of the crest, the ground at an open end, and the top
of a wall that closes an end. For any water up to that level, the plan has bags at the water's
surface wherever the ground is below it. Level with the water counts as flooded.

The bags still go up toward the aim above an open end, since it may yet be closed. The verdict's
bags, sand and time are what this plan takes, which is 0 if nothing more can be laid.

### Barriers over 150 cm

*Proved.* No such barrier is rated safe. A plan is rated too tall exactly when it protects above the
water and its crest or a recorded course is over 150 cm above the lowest peg. The advice warns
whenever the full barrier or a recorded course is that tall, and says which.

The headline is then "Above the water, but too tall to trust". The verdict and the lowest point's
mark are amber, and the mark is never green in the playback either.

### Ends, rings and pegs

*Proved.* Nothing is guessed. A sealed end counts as open until its wall's top is entered, and a
ring is planned as a line until its way back is. The advice asks for just the numbers that are
missing, and no other distance or change of pegs fills in the way back.

*Proved.* Adding or removing a peg keeps the other pegs' heights and places. A peg that's added
between two stands on their slope, rounded down to the centimeter. An end *moves* when a peg is
added or removed there. It's then open and forgets its wall's top, and a line forgets its way back.

A new height or distance doesn't move an end. Both missing numbers start empty and are asked for at
their fields, and that wait is saved and undone like any change. Once entered, they outlast
unticking the box or choosing "Line". Until a ring is closed, it's drawn as a line, and its pegs
come and go as a line's do.

### Helpers and advice

*Proved.* Each helper has one job, and the slowest job sets the pace. The best division uses
everyone, and no other is faster.

*Proved.* There's always advice unless the plan is safe. Every end below the aim gets a warning,
ahead of all else, and no other end does. If the full barrier lacks bags, each job that has nobody
is named, and sand is asked for whenever it's short. If time is short, the advice says how much is
needed, unless a job has nobody. While any time is left, it also offers a better division if that's
enough, and more helpers if it isn't.

*Proved.* A better division gives the level or the finish that's promised. Any time or helpers that
are asked for are just enough for the bags that the full barrier lacks, and any sand makes "Sand"
just cover both those and the laid bags. Each cures only its own shortage, and none mends a low end.

A better division is also offered if it raises the level without finishing in time.

### Refused numbers

A number is taken at Enter or when you leave its field, and isn't saved before that. Text that's
refused stays in its field, with a note of the number in use, until that number changes. A peg that
comes or goes, also by Undo or Redo, clears every refusal in the pegs' table.

Meanwhile the verdict and the message name the field and any number in use, and nothing is green.
"Spare bags" and the fields of "Record progress" don't count. Nor does a count that would make too
many helpers, since its field goes back to the number in use.

*Proved.* With a refusal, a plan that's safe or "only just" is rated "Not sure, since a number is
refused". The two worse ratings stay, and with no refusal nothing changes. Knowing which fields are
refused is only tested.

### Recording progress

The record holds, for each stretch and course, how many bags across are finished along all of that
course's part of the stretch. "Mark as finished" offers the plan's courses, fills in the plan's
widths, and narrows nothing. Any width can be typed in, on a course up to the aim or the highest
recorded course.

The form asks afresh for the time left, and can't be saved without it, or while a width is refused
or chosen courses aren't marked. Saving is one change, and cancelling is none. Another tab's change
closes the form unsaved. "Clear the record" asks first.

*Proved.* A course that's wider than the one under it is refused, and any other widths within the
limits are accepted. A course lacks what it needs on a stretch, less what's recorded there, and
never less than nothing. So raising a barrier includes widening it, and spare width makes up for
nothing elsewhere. "Sand" is all the sand, so every laid bag is taken off it, needed or not, down to
zero. With no record, nothing stands and no sand is taken off.

*Proved.* "Protected now" is the lowest point of the highest barrier that stands. For any water up
to that level, each stretch's own record has every course that it needs, wide enough for the water
above it.

The tables' courses, bases and "Bags across" are the plan's, even where more is laid. The drawings
show laid bags dark and bags to lay light. Stripes mark laid bags that need more beside them, or
from above, a stretch that lacks some. The cut shows the record of the stretch that leads on from
its peg, or at a line's last peg, of the one that ends there.

### When a record is forgotten

*Proved.* A stretch keeps its whole record while its two heights, its length, the bag's size and the
lowest peg's level stay the same, however it's lettered. Otherwise it loses it all, and exactly
those stretches are listed as forgotten. A new stretch starts bare. A peg that comes or goes forgets
only the stretches that it splits, joins or takes away, unless the lowest level changes.

Choosing "Line" takes away a ring's way back, and so its record. A drag forgets nothing until it's
let go. A notice says what was forgotten, until it's dismissed or undone, a later loss replaces it,
or a record is saved or cleared. It offers "Undo" only while its change is the latest, and so again
once later ones are undone. Like every toast, it's hidden while a form or a question is open.

### Spare bags

"Spare bags" is a whole percentage from 0 to 50. It's 0 in all that "Start from…" offers, and then
the tables and the message say nothing of spares.

*Proved.* A row's "With spares" is its bags to lay plus that percentage, rounded up, so a row with
nothing to lay has 0. If that leaves one table's total lower, the first of its largest rows takes
the difference. Spares are empty sacks, and never change the plan, the advice or the record.

A note under that table says how many more its row has.

### The playback

*Proved.* It shows the lowest point at each minute, counting the laid bags and the whole courses
that there's been time to finish. It starts at "Protected now", never falls, and ends at the
verdict's level.

### The copied message

It has the verdict, and says if the ground is an example's. Then come the advice's warnings and
requests for missing numbers, the helpers, and the bags in all and by stretch, with the table's
spares. If the plan stops short, it also gives the bags and sand that the full barrier lacks, and
any more sand to find.

### Saving and Undo

Entries are kept in the browser. "Start from…" asks before it replaces any of yours, or the record.
Undo goes back 200 changes, and lasts until a reload, a switch of language or another tab's change.

Older saves still open, with no record or spares if they had none. If one had a top for every end
and a way back for every line, only a sealed end keeps its top, and only a ring its way back.

### Small screens and paper

From 320 pixels up, each field shows all of any number that it accepts, and each peg its buttons.
The tables fit 360 pixels and a sheet of A4. A number stays on one line with its unit, except in a
field that's too narrow, where the unit goes under it.

## Limits

- It takes 26 pegs, 500 m between two, heights within 5 m of the mark, 240 hours, 999 helpers, and
  1,320 bags across in a record.
- The time left doesn't count down, even overnight. The pace is steady from the first minute, so
  allow for rests in the rates.
- Marking courses after a higher forecast records the new plan's wider courses, which can give a
  false "The water stays out". The only guard is a hint beside the button to check the widths.
- A swipe that starts on a peg moves it and can forget the record, and after a reload or a switch of
  language nothing brings that back.
- Evening out the spares can add a lot to one row, and the message doesn't say why. At 1%, a course
  of 25 bags over 25 short stretches gets 50.
- A damaged save opens the first example, with no word that entries were lost.
- A half-laid course protects nothing, so the playback's level can be up to one course too low if
  the missing bags belong on higher ground.
- If your keypad has no minus, measure from the lowest peg.

## The code

In site/src/, rules/ has the arithmetic and its claims, drawing/ has the pictures' geometry, and
views/ has the page's parts, each beside its styles and tests. state.stet saves the entries,
step.stet says what a change does to the record's notice, refusals.stet lists the refused fields,
and sheet.stet holds the widths that are being typed. words.stet has all the wording, which
site/catalogs/ur.json translates, and sentences.stet picks the words that the page shares with
message.stet.

Tests of the whole page are in app.tests, layout.tests and replanning.tests, which ends with the
example above. Their shared steps are in helpers.tests.

The page uses Stet's look, icons, menus, dialog, toasts, shortcuts, extra/undo and extra/data_table.
It leaves out data_table's grid, since a plain field is easier to tap on a phone, and
extra/zoomable, since dragging in the drawing moves the pegs. A table of over six columns folds its
own rows on a phone, since data_table's cards take a line for every cell. The tables draw their own
header cells, since data_table's take no class. A toast can't drop its button or stay behind a
dialog, so page_toasts.css does both.
