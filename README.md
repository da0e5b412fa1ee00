# Sandbags Before the Water

A sandbag calculator for volunteers who want to keep a flood out of a village clinic. It stacks a
level barrier over uneven ground, and says how high they can get it in the hours left.

1. Put a peg wherever the slope changes along the barrier's line. Enter each one's height and the
   distance to the next, or drag the pegs in the drawing. Say whether each end is open or sealed
   against a wall, or make the line a ring.
2. Enter the expected water level, the time left, the bag's size, the sand, and how many people are
   filling, carrying and laying. All heights are in centimeters from one mark of your choice.
3. Read off the level that's protected, what it would take to get higher, the best division of the
   helpers, and the bags by stretch and by course, with spares if you ask for them. Then print it,
   or copy it as a text message.
4. If things change once the work has begun, use "Record progress". The page then plans on from the
   bags that are down.

The page has no server. It keeps what you enter in the browser, opens offline after the first
visit, and is in English and Urdu. It's written in Stet, whose pages are experimental.

    stet run --watch       # serves it at http://127.0.0.1:8080
    stet test              # runs the tests, some of them in Chromium
    stet test --scripts    # also opens the built site offline, which needs Python 3.10
    stet prove             # proves the claims
    stet release           # writes the site to site/dist, for any static host

Serve it over HTTPS, since a browser won't keep a page for offline use otherwise.

**It's an estimate, and not an engineer's design.** It knows nothing of seepage, currents or soft
ground. The starting rates and bag sizes are guesses. No Urdu speaker has read the translation.

## How it plans, and its limits

- **A wall's top starts empty,** and its end counts as open until it's entered. An entered top comes
  back if the box is unticked and ticked again, and is forgotten when that end moves.
- **A ring's way back starts empty.** Until it's entered, the plan and the drawings are the line's,
  with its ends, and pegs are added and removed as on a line. An entered way back outlasts a switch
  to "Line" and back, unless an end of the line moves meanwhile.
- **A missing number is asked for** at its field, in the advice and in the copied message, after any
  warnings about low ends. The wait is saved, and can be undone, like any other change.
- **In entries that an earlier version saved,** a sealed end keeps its top and a ring its way back,
  while an unsealed end and a line have none. The version before this one reads today's saves
  without their spares, the one before that also drops their record, and older ones can't read them.
- **What to build when time or sand is short.** The plan is the highest *complete* barrier, on the
  narrower base that it needs, and not the bottom of a taller one. Leftover bags aren't planned.
- **The verdict's bags, sand and time are what this plan takes,** which is 0 if nothing more can be
  laid. So whenever the plan stops short of the full barrier, the copied message also gives the bags
  and sand that the full barrier lacks, and any more sand to find, in the advice's words.
- **Above an open end,** the bags still go up toward the aim, since the end may yet be closed. The
  protection is reported at the end, with a warning.
- **How wide.** A course is at least two times as wide as the height from its bottom to the crest,
  or three times if you choose that.
- **How high.** The aim is the water plus a safety margin, of at least 1 cm. Level with the water
  counts as flooded. There's a warning if the full barrier would be over 150 cm tall.
- **Too tall to trust.** If the planned barrier or a recorded course stands over 150 cm above the
  lowest peg, and the protected level is above the water, the headline is "Above the water, but too
  tall to trust". The verdict and the lowest point's mark are then amber, and never green.
- **While a field holds refused text,** the verdict and the copied message name it, with any number
  that's still in use, and nothing is green. "The water stays out" and "Above the water, but only
  just" both give way to "Not sure, since a number is refused", and the two worse headlines stay.
  "Spare bags" and the fields of "Record progress" don't count. Nor does a count that would make
  over 999 helpers, since its field goes back to the number in use.
- **A half-laid course protects nothing,** until its last bag is down. So the playback's level can
  be up to one course too low, if the bags that are missing belong on higher ground.
- **Each stretch rounds up to whole bags,** in every course, so many close pegs count a few more. A
  bag that the slope only partly needs counts as a whole one. Places are listed to the centimeter.
- **The time left doesn't count down,** even overnight. "Record progress" asks for it afresh.
- **A number that's typed but never entered isn't saved.** It's taken at Enter, or when you leave
  its field.
- **If your keypad has no minus,** measure from the lowest peg. No iPhone has been tried.

## Planning on from the bags that are down

- **The record** holds, for each stretch and course, how many bags across are finished along all of
  that course's part of the stretch. No course is wider than the one under it on that stretch.
- **Marking courses as finished** fills in the widths of the plan that's on the page, and narrows
  nothing. It offers only that plan's courses, so higher ones are typed in. Any width can be
  corrected, on a course up to the aim or up to the highest that's recorded anywhere. The form can't
  be saved while a width is refused, or while chosen courses haven't been marked. It says to check
  the widths if the plan has changed since the bags went down.
- **The form can't be saved without the time left,** which starts empty. Saving is one change, and
  cancelling is none. "Clear the record" and "Start from…" both ask before they clear it. Another
  tab's change closes the form unsaved.
- **A course lacks only the bags across that aren't recorded** on that stretch, so raising a barrier
  includes widening the courses below. Spare width makes up for nothing elsewhere.
- **"Protected now"** is the level of the highest barrier that lacks no bag, or of an end if that's
  lower. The plan is the highest barrier up to the aim whose missing bags fit the time and the sand.
  It's never lower than the barrier that stands, even if the aim is.
- **"Sand" is all the sand,** including what's in the laid bags. Every recorded bag is taken off it,
  needed or not, and what's left is never below zero. The advice is for the missing bags.
- **The 150 cm warning and headline** also count the highest recorded course.
- **A stretch keeps its record** only while its two heights, its length, the bag's size and the
  lowest peg's level stay the same, whatever its pegs are lettered. Otherwise the page says what it
  forgot, and Undo brings that back. A new stretch starts bare, as does one that a new peg splits.
  No other entry touches the record, and earlier saves open with none.
- **A stretch that goes takes its record with it.** That's both stretches beside a peg that's
  removed, and a ring's way back when you choose "Line". A drag forgets nothing until it's let go.
- **The notice of what was forgotten** stays until it's dismissed or undone, or a record is saved.
  A later loss replaces the notice of an earlier one. It offers "Undo" only while the change that it
  tells of is the latest, and so again once the page's own Undo has taken back those after it.
  Like every toast, it's hidden while "Record progress" or a question is open, and then comes back.
- **In the drawings,** laid bags are dark and bags to lay are light. Stripes mark laid bags that
  need more beside them, or from above, a stretch that still lacks some. The cut shows the record of
  the stretch that leads on from its peg, or at a line's last peg, the one that ends there.
- **The tables' courses, bases and "Bags across" are the plan's,** even where more is laid.

## Spare bags

- **"Spare bags"** is a whole percentage from 0 to 50. It's 0 in earlier saves and in all that
  "Start from…" offers, and at 0 the tables and the message say nothing of spares.
- **"With spares"** is a row's bags to lay plus that percentage, rounded up. Laid bags need none,
  so a row with nothing to lay has 0.
- **Both tables have the same "Bags with spares".** If rounding leaves one table's total lower, its
  largest row takes the difference, or the first of them in a tie, and a note below it says so.
- **The copied message** has the table's number for each stretch that it lists, and the total.
- **Spares are empty sacks.** They take no sand or time, and don't touch the plan or the record.

## The rules, and what's proved

These are proved for every entry that the page accepts, and so is that working out the plan, the
advice, the spares and the playback's level never panics. The claims are in site/src/rules/. Below,
the *crest* is the barrier's top, and the *full barrier* is the lowest one that reaches the aim.

**Where the proofs stop.** They begin with the numbers that were taken from the fields, and end with
the numbers that are handed to the views. They take the ground to be straight between pegs, and a
bag to be a box that keeps its size. **Looking up a course's width in the record is only tested.**
So with a record, the rules on laid bags, "Protected now", the plan and the advice are proved only
for the widths that were looked up. Nothing checks that those bags are really down.

- **Protection is reported at the lowest point.** It's the lowest of the crest, the ground at an
  open end, and the top of a wall that closes an end. For any water up to that level, the plan has a
  course of bags at the water's surface, wherever the ground is below it.
- **No wall is guessed.** A sealed end with no top counts as open, so sealing it leaves the whole
  plan as it was. The advice asks for each top that's missing, and no other.
- **No way back is guessed.** Until a ring's way back is entered, choosing a ring leaves the whole
  plan as it was, and the advice asks for it. Changing the pegs or another distance never fills it
  in, and a line forgets it when an end moves.
- **No barrier over 150 cm tall is rated safe.** A plan is rated too tall exactly when it protects
  above the water, and its crest or a recorded course is over 150 cm above the lowest peg.
- **A refusal takes away good news, and never bad news.** With one, a plan is never rated safe or
  "only just", and with none its rating is unchanged. Knowing which fields are refused is only
  tested.
- **The count has no bag too few or too many.** On each stretch, a course needs the fewest whole
  bags that cover all the ground below its top, at the width that it needs.
- **A recorded bag is never asked for again, and counts only where it was laid.** What a course
  lacks on a stretch is what it needs there, less what's recorded there, and never below zero. With
  no record it lacks every bag, nothing stands, and no sand is taken off.
- **Bags by course and by stretch add up to the same whole number,** whether they're the bags
  laid, the bags to lay, or the bags with spares.
- **No row gets fewer spares than the percentage asks for,** and a row with nothing to lay gets
  none. Every row is simply rounded up, except that one table's largest row may get more, to make
  the two totals agree.
- **Spares never change the plan, the protected level or the advice,** nor any stretch's record.
- **"Protected now" rests on recorded bags.** It's the lowest point of the highest barrier that
  lacks no bag. For any water up to that level, each stretch's own record has every course that it
  needs up to the surface, wide enough for the water above it.
- **A change leaves a stretch all of its record, or none.** It keeps it if its heights, its length,
  the bag's size and the lowest peg's level are the same. Exactly the stretches that lose theirs are
  listed as forgotten. Adding or removing a peg forgets only the stretches that it splits, joins or
  takes away, unless the lowest level changes.
- **No recorded course overhangs.** A course that's wider than the one under it is refused, and any
  other widths within the limits are accepted.
- **Following "Where, from peg A" leaves no gap.** A course's places take in every centimeter where
  the ground is below its top, and no other. The bags that it needs are enough for their length.
- **Each helper has one job, and the slowest job sets the pace.** The best division uses everyone,
  and no other division of them is faster.
- **The height can be reached.** The plan's missing bags fit both the time and the sand that's left,
  and those of no higher barrier up to the aim would. It's never lower than the barrier that stands,
  and beyond that has no more courses than the aim calls for. It stops short of the full barrier
  exactly when the time or the sand doesn't cover the bags that the full barrier lacks.
- **The base widens where the ground dips,** to at least the chosen multiple of the height, and no
  course overhangs the one below.
- **No height is thrown away.** The first course starts at the lowest peg's level, and no course
  would be wide enough with one bag fewer across.
- **Every end below the aim gets a warning,** ahead of all other advice, and no other end does. A
  full barrier or a recorded course that's over 150 cm tall gets one too.
- **There's always advice unless the plan is safe.** If the full barrier lacks bags, each job that
  has nobody is named. Sand is asked for whenever it's short. If time is short, the advice says how
  much is needed, unless a job has nobody. While any time is left, it also offers a better division
  if that's enough, and more helpers if it isn't.
- **The advice keeps its promises.** A better division gives the level or the finish that's promised
  for it. Any time or helpers that it asks for are just enough to lay the bags that the full barrier
  lacks. Any sand is just enough to make "Sand" cover both those and the laid bags. Each cures only
  its own shortage, so more than one may be needed, and none mends a low end.
- **The playback shows the lowest point at that minute.** It counts the recorded bags, and the whole
  courses that there's been time to finish. It starts at "Protected now", never falls, and ends at
  the verdict's level.
- **Adding or removing a peg** keeps the other pegs' heights and places, and an end that moves is
  open and forgets its wall's top. A peg that's added between two stands on their slope, rounded
  down to the centimeter.

## What's only tested

- That each field sets the right number, and how typed numbers are read.
- That the page shows the proved numbers, in the right places and with the right words. Page tests
  read back the figures, the tables, the advice and the three drawings, and try dragging,
  interrupted drags, undo, two tabs, full or damaged storage, and a small phone.
- That each listed place can be laid with whole bags, and not just their total length.
- That the advice offers a better division that raises the level but doesn't finish in time.
- That the headline and the colors are those of the planned barrier's rating, in the playback too.
- That the verdict and the message name just the fields that hold refused text, for every field, and
  as fields come, go and are renamed.
- That the copied message has the verdict, every warning, and the requests for missing numbers.
  That with enough time, the sand that it asks for finishes the full barrier, with the bags that it
  names.
- That the box and the "Ring" button supply no number themselves, and that a refusal goes when a peg
  comes or goes.
- The form "Record progress": what marking fills in, the required time, and what's saved. That no
  toast or notice lies over it, or over a question, on a phone held either way.
- That every change on the page goes through the rule for forgetting, and says which peg came or
  went, and that the notice shows what was forgotten.
- That the notice's "Undo" brings back what it names and takes back nothing else, after generated
  runs of changes, Undos and Redos.
- That the tables and the message show the proved numbers with spares, and only above 0, and the
  note on a row that has more. That the column fits a screen 360 pixels wide, and print styles at
  the width of A4.
- That every field shows its longest number, and every peg its buttons, in both languages and at
  twelve widths from 320 pixels up. No Urdu font was at hand, and no real phone.
- Each course's "Across to add", and the rows of recorded courses above the plan.
- That entries which an earlier version saved open as they should.
- Where the lowest point's mark is drawn, and the part of a course that's drawn as half laid.
- A bag's weight.
- That what was entered outlasts a browser that's killed a few seconds later.
- Opening offline. test/offline.py visits the built site once in Chromium and restarts the browser.
  It then uses the page with no network, with a host that fails and with one that never answers. It
  tries the site at the top of a host and in a folder. It switches language with and without a
  network, and sees that the choice is kept.

The counts are also compared with laying the bags one by one, on up to 26 pegs at any distances,
with and without a record. The drawings were checked in gray by eye, and not on a printer. No
browser but Chromium has been tried.

## Other things that you'd notice

- The ground is taken to slope evenly between pegs.
- A number stays on the same line as its unit, except in a field that has no room for both. From 320
  pixels up, a field shows all of any number that it accepts, with the unit under it if need be.
- The pace is steady from the first minute, so allow for rests in the rates.
- A number that's refused stays in its field, with a note of the number that's still in use, until
  that number changes. Adding or removing a peg, also by Undo or Redo, clears every refusal in the
  pegs' table.
- The copied message carries the warnings about low ends and a tall barrier, and says so if the
  ground is an example's.
- "Start from…" asks before it replaces anything that you've entered. Undo lasts only until the page
  is reloaded, its language is switched, or another tab makes a change.
- Removing a peg leaves the others where they are. An end moves when a peg is removed or added
  there, and not when a height or a distance is changed. It's then open until you seal it again and
  enter the wall's top.
- The limits are 26 pegs, 500 m between two, heights within 5 m of the mark, 240 hours, 999
  helpers, and 1,320 bags across in a record.

## The code

In site/src/, rules/ has the arithmetic and its claims, drawing/ has the pictures' geometry, and
views/ has the page's parts, each beside its styles and tests. state.stet saves the entries,
refusals.stet lists the fields that are refused, sheet.stet holds the widths that are being typed,
and words.stet has all the wording, which site/catalogs/ur.json translates.

The page uses Stet's look, icons, menus, dialog, toasts, shortcuts, extra/undo and extra/data_table.
It leaves out data_table's grid, since a plain field is easier to tap on a phone than a
spreadsheet's cell, and extra/zoomable, since dragging in the drawing moves the pegs. A table of over
six columns folds its own rows on a phone, since data_table's cards take a line for every cell. A
toast can't drop its button or stay behind a dialog, so loss_notice.css does both.
