# Substation Lightning Mast Plan

This web page helps a design engineer place a substation's lightning masts and shield wires. It rolls an imaginary sphere over them, shades the equipment that the sphere can touch, and says how much higher a mast or a wire has to be. It runs in the browser with no server, and is written in Stet, whose pages are experimental.

    stet run --watch    # serves it at http://127.0.0.1:8080
    stet prove
    stet test           # the page's tests need Chromium
    stet release        # writes the site to site/dist

## Reading the results

The **protection level** sets the sphere's radius, which is 20 m at Level I, 30 m at Level II, 45 m at Level III and 60 m at Level IV. A smaller sphere is a stricter test. You can also type a radius.

A point is **exposed** if the sphere can touch it, or even graze it, without entering the ground, a mast or a wire. A mast is a vertical line, which the sphere can also lean on from the side. Each item's top is tested on a grid of samples, at a **sampling distance** that you choose. The item passes, and is **Protected**, only if no sample is exposed. To **cover** an item is to make it pass.

An item's **margin** is how much taller it could be with its whole top protected, so a negative margin says how much too tall it is. It's "none" if the sphere reaches the ground under the item.

The **\* mark**, as in "Protected\*", means that the sphere misses every sample but touches the top between them. The headline warns of that too.

## A first visit

The page opens on a made-up yard at Level III, with mast M7 selected.

1. The table shows two exposed items, which are shaded on the plan. T2 has a margin of −1.9 m, and Control room has −0.6 m.
2. M7's panel says that +5.4 m is the least that covers all that's exposed. It lists Control room at "+1.4 m, to 15.4 m", and then T2 at "+5.4 m, to 19.4 m".
3. Press **Raise** beside T2. M7 becomes 19.4 m tall, and the headline says that 15 of 15 are protected.

To plan your own yard, choose **File**, and then **Start an empty site**. **Help** lists the keys.

## Laying out a site

Add masts, equipment and roads, and then drag them or type their places and heights. The verdicts follow as you drag. A site can be up to 300 m a side, with up to 200 pieces, counting wires. Masts and wires go up to 60 m. Lengths go in steps of 0.1 m, and drags in steps of 0.5 m.

Everything stays inside the fence. Equipment is a box that's square to the fence, and its footprint is its foundation. Equipment and roads may cross each other, but a mast needs a footing of 2 m by 2 m that's clear of roads, foundations and other footings.

### Typing in a field

Finish an entry with Enter, with Tab, or with a click or a tap elsewhere. A finger on any drawing finishes it too, even to drag. Escape closes the selected piece's or wire's panel, and so cancels an entry there.

A length can have a decimal comma or a point, in any language, so `1,000` is 1.0 m. The page and its files write a point. Anything that isn't one number, in whole steps and within the field's limits, is refused with a message. The up and down keys change a field by one step.

## Wires

Choose **String a wire**, and pick two different masts on the plan or in the panel. A wire may cross anything, but two masts share one wire at most. Where it passes over equipment, pointing picks the equipment, and every wire is also listed in the site's panel. Wires get no verdict or CSV row.

A wire has one fixing height, which is no higher than either mast, and a sag from 0 up to that height. The height starts as the shorter mast's, or the sphere's radius if that's less. The sag starts as 2% of the span, rounded up, or the height if that's less.

A wire is judged as straight and level at its height less its sag, from one mast's centre to the other's. All along, it holds the sphere off as a mast's tip does. The page has two warnings about wires.

- **A wire that's fixed higher than the radius counts for nothing.**
- **A wire that counts, and sags less than 1% of its span, may protect less than is shown.** It's named under the headline however that came about, and its panel warns too, giving the sag that a new wire would start with there. The sag and the verdicts are left alone, since only you know the true sag. A sag of 1% or more gets no warning, though it may still be less than the real one.

### When a wire's mast changes

A moved mast takes its wires along. Moving or renaming it changes no wire's height or sag, even if the span grows. Deleting a mast deletes just its own wires, and duplicating it copies none.

When a mast's height changes, by typing, by the keys or by its Raise, each wire at its top follows and keeps its sag. No other mast changes, and it's all one Undo step.

- Going up, a wire stops at the top of its other mast. One that counts also stops at the radius.
- Going down, the change is refused, naming the wire, if that would be fixed lower than its sag.
- A wire below the top stays where it is, and the mast can't be lowered below it.

## Advice and Raise

Select a mast or a wire to see the least increase that covers each exposed item. The figure at the top is the least that covers all the listed items at once. Or select an exposed item to see which masts and wires could cover it. The smallest increase comes first, with masts before wires on a tie.

A mast's advice counts the wires that would follow it up. A wire's advice keeps its sag, and goes up to the radius or 60 m, whichever is less. It takes up either of the wire's masts that would be too short, but moves no other wire. The advice names whatever else would go up, with its new height, and **Raise** makes the change.

If a wire is above the radius, and fixing it at the radius with its sag kept would cover an exposed item, the wire's panel and the item's both give that height. There's no button, so type it. Lowering a mast is never tried, though that may cover an item by bringing down wires that are too high. Advice that has only tried raising says just that.

Advice names at most five items that it can't cover, and counts the rest. The nearest come first, going by the gap on the plan from the item's footprint to the mast's centre or the wire.

## The drawings

The **section** follows the line from A to B. Drag those, type their places, or choose **Draw a line**. Point along the section to see what holds the sphere up, or watch it roll in **3D**. The sphere's height is read out to a centimetre where it rests on a wire, and elsewhere to a tenth of a metre.

If an end of the line is outside the fence, because the site shrank or a file says so, the line goes back to the middle of the site with no message. The plan is kept.

The section marks a wire at the level where it's judged. It runs along a wire that's within 1 m of it and veers by no more than 1 in 10. The 3D view draws a wire as it hangs.

A label tries each side of its piece, and then its name alone. If it would still hide another label, equipment or a scale, it's left out until there's room or its piece is selected. It may lie on an item that's much larger than itself.

## Saving, Undo and files

The browser keeps one plan, even through a crash, and the page asks before another replaces it. Any number of changes can be undone, until the page is reloaded or another tab changes the plan. **File** downloads the plan, or the verdicts as CSV, and **Open** reads a plan back.

A file or a saved plan is refused if a number is out of range, such as an end of the line that's outside 0 to 300 m. It's also refused if an id is repeated, a piece is outside the fence, a footing isn't clear, or a wire has a missing mast or breaks its limits. A wire that's only above the radius is accepted. An older version of the page opens a plan without its wires, and loses them if it saves it.

## Limits

This is a planning aid. The ground is level, and equipment shelters nothing. Clearances and earthing aren't modelled, so a wire can hang through equipment with no warning.

### Accuracy

- Verdicts and increases go by samples. With samples 5 m apart, a top with the \* mark can be over half a metre too tall. An increase that's said to "cover all that's exposed" can leave that mark.
- The sphere has no tolerance, since a real mast is thicker than 1 mm. Its centre is only tried on whole millimetres, so a gap that it fits by less than that can count as closed. A top below is then "Protected" while the section shows the sphere on the ground. For example, take Level I, masts of 40 m at (69.5, 25.5), (37.5, 45.5) and (38.5, 13.5), and a 2 m square top, 3 m high, at (50, 30).
- The 3D view draws each piece whole, after those behind it. Where items cross there may be no right order, and one can then hide a piece that's in front of it.
- If a slanting section passes exactly through a mast's centre, rounding can leave out the dot for a wire that ends there.
- The 3D net runs straight between its knots, so on a large site it can be several metres too high beside a mast.

### Speed

- With 200 pieces, a move takes under a second in an ordinary yard. It takes 2 to 5 s if the masts are packed together, or nearly all the pieces are wires that cross.
- Even four pieces can take seconds for each change at 0.1 m sampling, if a long top is level with a slanting wire.
- The slowest case found is a 290 m square top that's exposed in strips between 55 slanting wires. It takes 7 s at 0.5 m sampling, and over a minute at 0.1 m.
- A slow plan is slow again on each reload.

### Keys and files

- Ctrl+Z straight after Enter puts the old length in the field, but leaves the plan and its verdicts at the new one.
- Delete removes the selected piece even while a menu is open.
- Two items can share a name, and the CSV gives no place to tell them apart by.
- The CSV has no byte-order mark, so Excel may show accented letters wrongly.

## What's proved

The proofs go by the formulas for *exposed* in [sphere.stet](site/src/rules/sphere.stet).

**The plan**

- Adding a mast or a wire never exposes a point that was protected. Nor does raising a mast, with the wires that follow it, and a mast can always be raised as far as 60 m.
- No change breaks the rules for the fence, the section's ends, a mast's footing, or a wire's masts, height and sag. A wire is refused only for breaking those, or for having a piece's id.
- A new piece or wire never takes another's id, and there's an id for it until the plan is full.
- A wire starts, counts and holds the sphere off as [Wires](#wires) says, and just the right wires are found to sag too little.
- Moving, raising, lowering or deleting a mast changes its wires as [When a wire's mast changes](#when-a-wires-mast-changes) says, and changes no other wire or mast. Lowering it is refused only for the two reasons given there.

**The verdicts**

- Every item gets exactly one verdict, and passes just when all its samples are protected. Samples reach the top's edges, and no point of it is more than half the sampling distance from one, either west to east or north to south.
- An item's count of exposed samples is exact, and the patches to shade take in just those samples.
- The \* mark, the safe height behind a margin, and a margin of "none" mean just what [Reading the results](#reading-the-results) says.
- The site's verdict is "Everything is protected" just when it has equipment and no point of any top is exposed. The items that it counts as exposed are just those that fail.

**The advice**

- Raising a mast or a wire to the height that's found covers the item and exposes no point, and no smaller increase covers it. If none is found, no allowed increase does.
- Raise moves only what [Advice and Raise](#advice-and-raise) says. What the advice lists as going up too is exactly what else changes, with the right heights.
- The figure at the top is the least for all the listed items. If those are all that's exposed, every item on the site then passes.
- A wire that's above the radius is offered there just when fixing it there is allowed and covers the item. If any fixing height would cover an exposed item, the wire's advice and the item's both offer one.
- A mast's or a wire's advice leaves out no exposed item, and an item's leaves out nothing that could cover it by being raised. Both put their increases in the right order.

The proofs cover points and spheres' centres on whole millimetres, and heights in steps of 0.1 m. They're about calls that return, so they don't rule out a panic or a slow search. They end at the values that rules/ gives the page, and don't cover what the page passes in or does with the answers.

Two things are checked as the page runs. A file or a saved plan is checked as it's read, and advice is only worked out or taken for a mast or a wire that's in the plan as it stands.

## What's only tested

- Tests compare the formulas for *exposed* with the textbook's figures, and a wire with a close row of masts. They also check that a wire's sums don't overflow on the largest site, and that the number of patches on a top grows with its sides and not its area.
- All that the page shows and does is only tested, against answers worked out by hand. That includes showing the sampling distance, each level's radius, the shading, the warnings, the advice's wording, the order of drawing in 3D, dragging, stringing, the keys, placing a new piece, Undo, saving and files. It also includes which items the advice names, which wire a refusal names, the subtractions that give a margin or an increase, and the height that the Raise button passes on.
- Typing a length is compared with a slow model on short runs of keys. Fingers are tested in every field with Chromium's emulated touch, and not on a real device.
- Undo is tested over 202 changes on the page, and over 20,000 in its history. On the fullest plan, each move adds about 1 KB. A test finds the plan in the storage that Stet restores after a crash, but none kills a browser.
- Tests in Chromium check that labels keep clear of each other, the equipment, the section's line and the scales. The page estimates their widths, so a much wider font could make two touch.
- The protected zone, the section and the 3D net's knots come from a quicker search in floating point, which no verdict depends on. On generated layouts its heights are within 5 cm of the proved search's, and the section's drawn line is within another 5 cm, or 5 mm to one side. The layouts have up to eight masts of up to 60 m, scattered, in a ring or with up to six wires, at all four levels and at radii of 10 m and 100 m. Beside a mast as tall as the radius the sphere leaves a sheer wall, where the two searches may also be 5 mm apart on the plan.

## The code

The program is in site/src, and each file's tests are beside it. They share the plans in rules/yards.tests and the page steps in steps.tests.

- **rules/** has the proved rules. Start at plans.stet, whose parts are in plans/. findings.stet gives the verdicts, advice.stet gives the advice, and proofs/ has lemmas. The top of wires.stet says how a `Wire`, a `Strand` and a `Cable` differ.
- **geometry/** has the sums behind the drawings. Keep its search apart from the proved one, since the tests check each against the other.
- **state/** has the vars and what changes them. modes.stet says what ends a drag, the drawing of a line and the stringing of a wire.
- **views/** has the markup and its styles.

The page uses Stet's look, data_table, panes, gestures, undo, uploads, icons, dialog, menus, tabs, toasts, tooltips and shortcuts. It leaves out extra/zoomable, which takes drags and the arrow keys for panning, and scales labels with the picture. Here those move masts, so the plan uses extra/gestures directly.
