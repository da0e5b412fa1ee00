# Reviews

## 2027-01-09, of commit 8398fe5

One bug was found, in the layout. No level or count was wrong for what was entered.

**What was tried,** all on the built site in Chromium:
- About 2,000 random steps through the real controls: pegs, ends, rings, bags, records, spares, Undo,
  Redo and reloads. After each, the verdict and both tables' counts matched a separate model, and
  each loss of recorded bags was announced.
- Odd text in a field, and leaving a half-typed one by a click, a long press, a tap or the language
  link. Two tabs, a frozen tab, and a save that's cut short.
- Both languages at 320 to 1,400 pixels and in print styles, with 26 pegs, a record and spares.
- The largest entries, up to 220 courses. They open in under 2 s, and a change takes 0.3 s.

### Bug

**1. In Urdu on a phone, the pegs' heights and distances can't be read.**
- *Input:* on a touch screen 360 pixels wide, switch to Urdu. Enter pegs at 105, −15, 0, −105 and
  120 cm, which are 12.5, 100, 7.5 and 25 m apart.
- *Right answer:* each field shows its number, as it does in English at that width. These are
  ordinary measurements, the whole plan rests on them, and this table is where they're checked.
- *What it did:* eight of the nine are cut off. The heights read "1..", "-…", "0", "-…" and "1..",
  and the distances "1..", "1..", "7.." and "2..". So a slip such as 125 for 12.5 can't be seen.
- The opening example shows it too: peg I's 100 reads "1.." at 360 and 375 pixels, and fits at 390.
  At 320 pixels English is also cut, both in three-digit heights and in "Time left".
- This was without an Urdu font. With narrower digits, seven of the nine were still cut off.

### For the owner to decide

These follow README.md, but could hurt someone. "The flat line" is that of the ticket on spares:
7 and 14 m, sealed at both ends, with water at 25 cm and a plan of 600 bags.

1. **Marking after a higher forecast can give a false green.** On the flat line, lay all 600 bags.
   Enter water at 55 cm, mark courses 1 to 4, and save with 3.7 hours. The page records 1,140 bags,
   and says 70 cm and "The water stays out". With the true widths it's 60 cm and "Above the water,
   but only just". The only guard is the hint beside the button, which is what the ticket asked for.
2. **One swipe can cost the whole record for good.** With courses 1 and 2 recorded on the flat line,
   an upward swipe that starts on peg B moves it to 36 cm, and forgets all 420 bags. The notice
   offers Undo. After a switch of language, the notice and Undo are gone, and the moved peg stays.
   A reload loses a forgotten record in the same way.
3. **Evening out the spares can add a lot to one row.** On the flat line at 1%, B–C gets 406 and not
   404, and the copied message doesn't say why. At the extreme, one course of 25 bags over 25
   stretches of 0.3 m gets 50 at 1%. README.md asks whether the two totals may differ.
4. **A refused forecast isn't mentioned in the verdict or the message.** On the flat line, enter 90.5
   for the water. The field says that it's still using 25, but the verdict stays green, and the
   copied message says "The water stays out" of water at 25 cm.
5. **A damaged save opens the first example,** with its usual "This ground is made up", and no word
   that entries were lost.

## 2027-01-09, a second review, of commit bd9f6d9

The code is the same as above, so that bug still stands. This review looked elsewhere, and found one
more, also in the layout. No number was wrong. README.md's proved rules weren't gone through again.

**What was tried,** all on the built site in Chromium, with no real phone or printer:
- 900 random saves, with rings, records, levels below zero and idle jobs. The advice, the best
  division's pace, "Where, from peg A", "Across to add", "Done after", the bases, the cut's size and
  the copied message all matched a separate model. So did about 1,000 moments of the playback.
- Back, after a switch of language and after another tab's change, with and without the browser's
  page cache. Ctrl+Z in a field, outside one, and in "Record progress". Blocked storage.
- A new build put on the host, with its script cut off, slow or missing, and then no network. The
  page always opened, with its record.
- Printing to PDF, in dark mode too. The direction of Urdu's lists and minus signs. The notice of a
  forgotten record, together with later changes and with the form.

### Bug

**1. On a phone, the notice of a forgotten record covers "Save" and "Cancel" in "Record progress".**
- *Input:* on a touch screen of 360 × 740, take the flat line (see above), and record courses 1 and
  2 with 10 hours. Correct B–C from 14 to 15 m, and the page says that it forgot 280 bags. To put
  them back, open "Record progress", mark courses 1 and 2, type 2 hours, and tap "Save".
- *Right answer:* "Save" can be seen and tapped, and records 441 bags. Recording again is the usual
  next step after a correction, and README.md says that saving a record takes the notice away.
- *What it did:* the notice lies over both buttons and "Bags laid", and never goes by itself. A tap
  in the middle of "Save" does nothing. The one labeled button in sight there is the notice's "Undo",
  over "Cancel". It throws away what's in the form, and puts B–C back to 14 m.
- Both are also covered at 390 × 844, at 412 × 915, on a phone held sideways, and in Urdu. They're
  clear at 768 pixels. The form can be saved after closing the notice by its ×, or by Enter in
  "Time left now".

### For the owner to decide

Each begins on the flat line, with courses 1 and 2 recorded and 10 hours left.

1. **"Still needed" reads 0 when the sand has run out.** Set the sand to 3.7 m³. The copied message
   says "The water gets in", and ends "Still needed: 0 bags, 0 m³ of sand and 0 min". The verdict has
   "Sand still needed 0 m³". Those are the plan's figures, but 1.6 m³ more would keep the water out.
   Only the advice on the page says so, and whoever gets the message may send no sand.
2. **The notice's "Undo" can take back a newer forecast.** Correct B–C to 15 m, and then enter water
   at 90 cm. Press "Undo" beside "The record of B–C is forgotten". The record stays forgotten, the
   water goes back to 25 cm, and "The water gets in" becomes a green "The water stays out". Each
   press undoes the latest change, and nothing says which that was.
3. **A second loss replaces the notice of the first.** Correct B–C to 15 m, and then A–B to 8 m. All
   420 bags are gone, and the page says only "The record of A–B is forgotten: 140 bags". README.md
   says that a notice stays until it's dismissed or undone, or a record is saved.
