# Reviews

## 2027-01-08, at 56c3684

Two bugs were found, and neither changes a verdict. All of this was seen in the release build, in Chromium. Unless a case says otherwise, it's on an empty site: 100 m by 60 m, Level II, sampled every 0.5 m.

### Bugs, worst first

**1. Advice says that no height of a wire covers an item, when one does.**

- *Input:* Put masts of 25 m at (10, 30) and (90, 30), and a 4 m square T1, 8 m high, at (50, 30). String W1, which starts at 25.0 m with a sag of 1.6 m. Choose Level I, so that T1 is exposed, and select W1.
- *Right answer:* The advice mustn't rule out a height that works. Type 20 as W1's fixing height, and T1 is protected with +3.1 m.
- *What it did:* It said "No height of W1 up to 20.0 m covers T1. Try another wire, or a mast." M1's panel says "No height of M1 up to 60.0 m covers T1", though making M1 20 m brings W1 down and gives the same +3.1 m. The page does warn that W1 counts for nothing, but its advice sends the engineer to new steel that isn't needed.

**2. Undo stops after 200 changes, and a replaced plan is then gone.**

- *Input:* Make a plan, choose File, Load the example, and Replace. Select M7, and press the right and left arrows in turn, 201 times in all. Each repeat of a held key counts as a change too. Undo as far as it goes.
- *Right answer:* The first plan comes back. README.md says that changes can be undone "until the page is reloaded, or another tab changes the plan". The dialog says that Undo brings the plan back "while the page stays open". Nothing mentions a limit.
- *What it did:* Undo was disabled after 200 steps, with the example still open and M7 at 96.5 m east, not 96.0 m. The first plan was lost, with no message.

### For the owner to decide

README.md names all but the first of these.

- **A decimal comma makes a length ten times too great.** Chromium in English drops the comma, and South Africans often write one. In the ticket's yard with T1 12 m high, typing `5,5` as M2's height gives 55.0 m and "Everything is protected", with no warning.
- **A wire keeps its sag when its span grows,** which errs on the unsafe side. String 15 m masts at (10, 30) and (20, 30), and drag the second to (90, 30). The 80 m span still sags 0.2 m, and a 4 m square top, 11.5 m high, at (50, 30) is protected with +0.3 m. With the 1.6 m that a new wire would get, it's exposed with −0.8 m. Should the page warn?
- **A gap that the sphere only just fits counts as closed.** The example under Limits gives "Everything is protected" and +0.8 m, above a section that reads "the sphere comes down to 0.0 m" at that item.
- **An increase that covers "all that's exposed" can leave a top touched.** Take wires at 15 m with no sag, from x = 10 to 90 at y = 20 and y = 40, and a 5 m square top, 13.4 m high, at (50, 30), sampled every 5 m. Raising the first wire by the advised 0.1 m leaves "Protected*" and −0.1 m. The headline does then warn.
- **The slowest plan freezes the page again when it's reloaded.** With a 290 m square top under 55 slanting wires, choosing 0.1 m sampling took 83 s, and a reload took 85 s.
- **An older version drops wires with no message.** The build of 5b6afea opened a saved plan without its wire. After one edit there, the wire was gone in this version too.
- **Shrinking the site past an end of the section's line discards the line,** with no message.

### What else was tried

- **The rules, against a separate floating-point search,** on about 800 random yards of up to 12 masts and 9 wires, with radii of 10 m to 100 m. No verdict, margin or protected zone was too generous. One margin and a few points of the section were lower than that search found, and weren't followed up, since it can miss a narrow gap.
- **Raise,** 191 times: each covered its item, exposed no other, and changed just what it named. For 126 lines of advice, a plan built by hand passed at that height and failed at 0.1 m less.
- **Editing:** a half-typed field followed by a click, a drag or Raise; odd numbers; the keys, held and under dialogs and menus; a shaky click; sorting the table; a phone's screen; crossing items in 3D.
- **Saving:** two tabs, a killed browser, full storage, a damaged saved plan, files that are cut short or break a rule, and odd names in the CSV.
- **Size:** 200 pieces on the largest site, where the table listed every item and a key press took up to 1.4 s at 0.1 m sampling. The 3D view took 5 s to open with 64 masts and 56 wires.

## 2027-01-08, a second review, at 9e92a20

One more bug was found, and it can leave an unsafe "Everything is protected". The code hasn't changed since the review above, so its two bugs are still open. The cases here were seen in the release build, in Chromium. *The ticket's yard* is the one under Cases in TICKET.md.

### Bug

**3. On a touch screen, a typed height is thrown away by a tap on the plan.**

- *Input:* In the ticket's yard, tap T1, tap Top height, and type 12 in place of 8. Without pressing Enter, tap M2 on the plan. A tap on W1 or on bare ground does the same. This was with Chromium's emulated touch, at widths of 390, 820 and 1180 pixels, and not on a real device.
- *Right answer:* T1 is 12 m high and exposed, with −1.3 m. That's what the same steps give with a mouse, and by touch if the tap is on T1, Deselect or the section. The project's own test expects it too: "an entry that's left unfinished goes to its own piece".
- *What it did:* T1 stayed at 8.0 m, and the headline still said "Everything is protected". There was no message, and T1's panel had closed.

### For the owner to decide

- **A wire can hang through equipment with no warning.** README.md says that clearances aren't modelled. Put 20 m masts at (40, 30) and (60, 30), and a 4 m square busbar, 8 m high, at (50, 30). Fix their wire at 8 m, so that it sags to 7.6 m, inside the busbar. The page says "Everything is protected" and "W1 is high enough".
- **Ctrl+Z straight after Enter changes the field, but not the plan.** In the ticket's yard with T1 12 m high, enter 8.5 as its height and press Ctrl+Z. The field reads 12.0 while T1 is still "Protected" with +2.2 m, though it's exposed at 12 m. Tab then applies the 12.0.
- **Four pieces can take 9 s for each key press.** String 15 m masts at (10, 25) and (90, 35), with a sag of 1.6 m, over a 72 m by 4 m busbar, 13.2 m high, at (50, 30). Choose Level IV and 0.1 m sampling, select M1 and press `]`. At 0.5 m it takes 0.7 s. README.md only warns of such waits for very full plans.
- **The CSV has no byte-order mark.** `stet doc csv.Writer.for_people` says that Excel then shows non-ASCII letters wrongly, as in an item named "Môrewag – 132 kV". The bytes were checked, but there was no Excel to try.

### What else was tried

- **Regular yards,** where ties are common: over 15,000 runs on grids of up to 20 masts, with no wires, or wires in rows, squares or diagonals, at all four levels. At up to 40 places in each, the section and the zone agreed with the proved search within README.md's limits. This ran as a native test, and not in the browser.
- **Random use:** 3,120 clicks, drags, keys, entries and window sizes, in 52 sessions. Nothing panicked. In each, Undo led back to the first plan and Redo to the last, and a reload gave the same verdicts.
- **Editing:** a half-typed field followed by Escape, Undo, Duplicate, Delete or another button; keys and a right click during a drag; typing while the sphere rolls; a double click on Raise.
- **Saving:** a tab that was frozen, or left and restored by Back, while another changed the plan. Neither overwrote the other's work. Also a file with a byte-order mark, one with the plan twice, and odd site names, downloaded and opened again.
- **Size:** 189 gridded yards of up to 110 items, with advice open. The slowest step took 11 s, nearly all of it for one top that was level with slanting wires. Wires from corner to corner of the largest site, under a 100 m sphere, didn't overflow.
