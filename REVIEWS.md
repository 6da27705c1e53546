# Reviews

## 2027-01-09, at 83ad25f, after the delivery charge

I drove the built page in Chromium, and found one bug, which takes two tabs. I found none in the
delivery charge. "My airline" is the one in TICKET.md: Jets, Generator and Valve, with $50,000.

### What I tried

- **The figures.** 292 random airlines, with limits, weights of 0, huge prices and charges up to
  $1,000,000, against a model of my own. The headline, "Spent so far", "Next in line", the minimums'
  warning, Compare and both downloads agreed to the cent. The fleets' money added up, and each of 13
  offers left the days that it promised.
- **Input.** About 35 spellings of a charge, 27 odd entries in the part's form, 36 odd sheets, an
  export and import of names that look like numbers or formulas, and the forms' messages on a laptop
  and a phone.
- **Saved work.** Reloading, Undo and Redo, backups that were old, edited or cut short, a damaged save,
  full storage, and about 5,800 random presses and entries in two tabs.
- **The largest airline,** with minimums and 20 weightings. Each change took about a second at most.

### Bugs

**1. An open form saves onto a different part, once another tab has undone adding its own.**

Input, with my airline open in two tabs:

1. In tab B, add Seal ($5, rate 1, 40 days, Jets).
2. In tab A, open Seal's limits from Plan, and type a minimum of 20. Don't save yet.
3. In tab B, press Undo, and add Pump ($2,000, rate 0.01, 10 days, Jets).
4. In tab A, press "Save limits".

The right answer: Seal is added again with a minimum of 20, and Pump has none. README.md says that an
edit changes only what it names, and "If the part or fleet was removed, saving adds it again". The
page does just that if step 3 uses Seal's Remove button, and the list then costs $25,700.

What it did: the form's heading turned into "Limits for Pump", with the 20 still in it, and the first
Save went through with no message. Seal stayed gone, and Pump got the minimum. The list cost $49,600,
of which $40,000 was for 20 pumps.

The other two forms change their subject too, though their first Save stops with "This changed while
you were editing". With 7 owned typed in "Edit Seal" at step 2, the second Save gave Pump 7 owned. A
form for Jets became one for Long-haul when tab B loaded the example.

### For the owner to decide

These aren't counted as bugs. I tried each, and each could cost a user something.

1. **Ordering the safe order first can go over the budget.** In the example with a charge of $1,000,
   the safe order is $495,100, and "leaves $404,900 of the budget to decide on". If "Holiday season"
   wins, the rest of its list costs $405,900 with a second delivery, which makes $901,000 of $900,000.
   README.md says that nothing is set aside, but the page doesn't. Should it?
2. **The charge comes out of the budget,** where the ticket says that it "goes on top". My airline at
   $96,000, with a minimum of 1 for Generator, buys the generator. With a charge of $50 it buys
   nothing, and says why. That follows SPEC.md's rule that the list never exceeds the budget.
3. **A part that can't be afforded hides the better list.** My airline at $96,000 is offered the
   generator. Add Engine ($100,000, rate 0.5, 60 days, Jets), and there's no offer. The list is 9
   valves, which save 13 days and leave $74,400 unspent, where the generator would save 214.
4. **What you've set in the example goes without a question.** I saved a weighting and a charge of
   $750 there, and pressed "Load the example". Both went, and after a reload there was no Undo.
5. **A large budget buys spares that do almost nothing.** My airline at $1,000,000 spends $192,000 on
   a seventh and an eighth generator, each of which prevents under 0.1 days a year.
6. **A small fleet's waiting can be impossible.** One aircraft with 5 of a part in repair "waits 1,825
   days" a year.
7. **An import passes over a limit whose heading is wrong.** With a column headed "minimum" and not
   "minimum stock", it said "Added 1 part", and set no minimum.
8. **A tab that still has the page from before the charge can't read a save that has one.** It warns,
   but a change there then replaces the save, and the new page shows a charge of $0. The replaced save
   is offered as data that "couldn't be read".

## 2027-01-09, at 01dc3b6, a second look

I drove the built page in Chromium, where the review above didn't go: touch, small screens, the chart
and the tables. I found two bugs, both of which change the budget unasked. Touch was Chromium's
emulation, and not a real phone. The code hasn't changed since that review, so its bug is still open.

### What I tried

- **Touch and layout.** Swipes, taps and double taps, screens from 320 pixels wide and 280 high, and 24
  fleets and 14 weightings with long names.
- **The chart.** Every zoom, with prices from $0.01 to $100,000,000, arrow keys, and a drag that ends
  outside it. On 60 random airlines, 658 of its cards and 309 fleets' money and waiting agreed with a
  model of my own, and tripling the weights never changed a list.
- **The tables.** Every column's sort, search, and a change while on a later page, with 136 parts.
- **Doing things twice or halfway.** A double click or a held Enter on Remove, the same file imported
  twice, an amount that's typed but not entered, and Undo after 103 changes.
- **Input and saved work.** The part's form in a German browser, 30 odd sheets, an export and import
  with 24 fleets, blocked storage, and a form left open in a frozen tab or behind the Back button.

### Bugs

**1. On a phone, scrolling past the chart can change the budget.**

Input: open the example on a touch screen of 390 × 664. Put a finger on the chart's top line ("7,000"),
near its right end and well away from the handle, and swipe straight up to scroll. That's at (300, 423),
and 20 pixels higher or lower does the same.

The right answer: the page scrolls, and the budget stays at $900,000. No control is drawn there, the
page says "Drag the handle to try another budget", and the same swipe from the middle of the chart only
scrolls.

What it did: the page scrolled, and the budget became $2,510,000, with no message. The list went from
50 spares for $898,900 to 86 for $2,509,800. The headline had scrolled out of sight, and the budget's
box was further down. Undo brings the budget back, but not after a reload. The same swipe took my
airline from $50,000 to $335,000.

A swipe that starts on a fleet's slider changes its weight too, as Regional's from ×1 to ×8, though
there the slider can be seen.

**2. On a short screen, "Set that minimum" changes the budget, and sets no minimum.**

Input: open the example on a phone that's on its side (844 × 315), enter a budget of `800k`, and scroll
to the top. The page offers a minimum of 2 for Generator. Tap the middle of "Set that minimum".

The right answer: Generator gets that minimum, and the list is 48 spares for $799,000. README.md says
that "Taking an offer gives just the list that it promised", and at 844 × 390 it does.

What it did: it set no minimum, and the budget became $2,730,000, with a list of 94 spares for
$2,729,100. At 360 × 500 the budget became $495,000. With a mouse at 683 × 325, which is the room that
a small laptop has at 200% zoom, it became $2,670,000. It happens when the button is level with the
chart's handle, which is then drawn over the offer's words. The handle can cover the sum in the
minimums' warning too.

**More on the earlier review's bug.** A form can change its subject in one tab. From my airline, load
the example, edit Long-haul, and press Undo on the "Loaded the example" message. The form becomes one
for Jets. Its Save stops to ask, so I lost nothing that way.

### For the owner to decide

These aren't counted as bugs. I tried each, and each could cost a user something.

1. **With tabs between the columns, a price of 96.000 is imported as $96.** My airline then buys 8
   generators for $768. README.md says that a point is always a decimal point there, but also that an
   import takes each number as it was meant. With semicolons it's refused, and the part's form refuses
   1.200. Should any price with three places be refused?
2. **A click on the "Next in line" card moves the budget,** as a click anywhere on the chart does. In
   the example, a click on the card's "Flight computer" took it from $900,000 to $2,205,000.
3. **The dashed curve slopes across a spare, as if part of one could be bought.** In my airline at
   $96,000 it crosses the budget's line at 118 days, where the list leaves 322.
4. **Plan doesn't say that a part has no fleet,** unless the part has a limit. I removed Jets and added
   it again, which leaves both parts with none. Plan said "No spare would prevent even a minute of
   waiting a year", and that they account for 0 days. A new part is also saved with no fleet, and no
   message, if another tab removes the one that's ticked in its form.
5. **Colors repeat from the ninth fleet,** so the chart's legend can't tell those fleets apart.
