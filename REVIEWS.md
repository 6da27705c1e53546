# Reviews

## 2027-01-09, at 83ad25f, after the delivery charge

I drove the built page in Chromium, and found one bug, which takes two tabs. I found none in the
delivery charge. "My airline" is the one in TICKET.md: Jets, Generator and Valve, with $50,000.

### What I tried

- **The figures.** 292 random airlines, with limits, weights of 0, huge prices and charges up to
  $1,000,000, against a model of my own. The headline, "Spent so far", "Next in line", the minimums'
  warning, Compare and both downloads agreed to the cent. The fleets' money added up, and each of 13
  offers left the days that it promised.
- **Input.** About 35 spellings of a charge, 27 odd entries in the part's form, 36 odd sheets, an
  export and import of names that look like numbers or formulas, and the forms' messages on a laptop
  and a phone.
- **Saved work.** Reloading, Undo and Redo, backups that were old, edited or cut short, a damaged save,
  full storage, and about 5,800 random presses and entries in two tabs.
- **The largest airline,** with minimums and 20 weightings. Each change took about a second at most.

### Bugs

**1. An open form saves onto a different part, once another tab has undone adding its own.**

Input, with my airline open in two tabs:

1. In tab B, add Seal ($5, rate 1, 40 days, Jets).
2. In tab A, open Seal's limits from Plan, and type a minimum of 20. Don't save yet.
3. In tab B, press Undo, and add Pump ($2,000, rate 0.01, 10 days, Jets).
4. In tab A, press "Save limits".

The right answer: Seal is added again with a minimum of 20, and Pump has none. README.md says that an
edit changes only what it names, and "If the part or fleet was removed, saving adds it again". The
page does just that if step 3 uses Seal's Remove button, and the list then costs $25,700.

What it did: the form's heading turned into "Limits for Pump", with the 20 still in it, and the first
Save went through with no message. Seal stayed gone, and Pump got the minimum. The list cost $49,600,
of which $40,000 was for 20 pumps.

The other two forms change their subject too, though their first Save stops with "This changed while
you were editing". With 7 owned typed in "Edit Seal" at step 2, the second Save gave Pump 7 owned. A
form for Jets became one for Long-haul when tab B loaded the example.

### For the owner to decide

These aren't counted as bugs. I tried each, and each could cost a user something.

1. **Ordering the safe order first can go over the budget.** In the example with a charge of $1,000,
   the safe order is $495,100, and "leaves $404,900 of the budget to decide on". If "Holiday season"
   wins, the rest of its list costs $405,900 with a second delivery, which makes $901,000 of $900,000.
   README.md says that nothing is set aside, but the page doesn't. Should it?
2. **The charge comes out of the budget,** where the ticket says that it "goes on top". My airline at
   $96,000, with a minimum of 1 for Generator, buys the generator. With a charge of $50 it buys
   nothing, and says why. That follows SPEC.md's rule that the list never exceeds the budget.
3. **A part that can't be afforded hides the better list.** My airline at $96,000 is offered the
   generator. Add Engine ($100,000, rate 0.5, 60 days, Jets), and there's no offer. The list is 9
   valves, which save 13 days and leave $74,400 unspent, where the generator would save 214.
4. **What you've set in the example goes without a question.** I saved a weighting and a charge of
   $750 there, and pressed "Load the example". Both went, and after a reload there was no Undo.
5. **A large budget buys spares that do almost nothing.** My airline at $1,000,000 spends $192,000 on
   a seventh and an eighth generator, each of which prevents under 0.1 days a year.
6. **A small fleet's waiting can be impossible.** One aircraft with 5 of a part in repair "waits 1,825
   days" a year.
7. **An import passes over a limit whose heading is wrong.** With a column headed "minimum" and not
   "minimum stock", it said "Added 1 part", and set no minimum.
8. **A tab that still has the page from before the charge can't read a save that has one.** It warns,
   but a change there then replaces the save, and the new page shows a charge of $0. The replaced save
   is offered as data that "couldn't be read".
