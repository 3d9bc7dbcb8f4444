# Substation Lightning Mast Plan

A web page that rolls an imaginary sphere over a substation's lightning masts and shield wires. It shades the equipment that the sphere can touch, draws a section along any line, and says how much higher a mast or a wire has to be. It runs in the browser with no server, and is written in Stet, whose pages are experimental.

    stet run --watch    # serves it at http://127.0.0.1:8080
    stet prove
    stet test           # the page's tests need Chromium
    stet release        # writes the site to site/dist

## Using it

It opens on a made-up yard, with two items exposed.

- **Add** masts, equipment and roads. Drag them, or type their places and heights. The verdicts follow as you drag.
- **An entry is finished** by Enter, by Tab, or by a click or a tap elsewhere. A finger on any of the drawings finishes it too, even to drag. Escape closes the selected piece's or wire's panel, and so cancels an entry in it.
- **A length can have a decimal comma or a point,** in any language, so `1,000` is 1.0 m. Anything that isn't one number, in steps of 0.1 m and within the field's limits, is refused with a message. The up and down keys step a field by 0.1 m. The page and its files write a point.
- **String a wire,** and pick its two masts, on the plan or from the list in the panel.
- **Choose** a protection level or a radius for the sphere, and the sampling distance.
- **Select a mast or a wire** to see the least increase that covers each exposed item, or **select an exposed item** to see which of them could cover it. Raise makes the change.
- **Drag A and B,** type their places, or draw a new line, for the section. Point along it to see what holds the sphere up, or watch it roll in **3D**.
- The browser keeps one plan, even through a crash, and the page asks before another replaces it. Any number of changes can be undone, until the page is reloaded, or another tab changes the plan. **File** downloads the plan, or the verdicts as CSV. **Help** lists the keys.

## Wires

- A wire joins two different masts, may cross anything, and counts toward the 200 pieces. Two masts share one wire at most.
- It has one fixing height, no higher than either mast, and a sag from 0 up to that height. The height starts as the shorter mast's, or the sphere's radius if less. The sag starts as 2% of the span, rounded up, or the height if less.
- It's judged as straight and level at its height less its sag, from mast centre to mast centre, and holds the sphere off as a mast's tip does, all along. **One that's fixed higher than the radius counts for nothing,** and the page warns of it. Wires get no verdict or CSV row.
- **A wire that counts, and sags less than 1% of its span, is named in a warning under the headline,** however that came about. Its panel warns too, and gives the sag that a new wire would start with there. Exactly 1% gets no warning. The sag and the verdicts are left alone, since only you know the true sag. **A smaller error goes unnoticed:** a sag of 1% or more may still be less than the real one.
- A moved mast takes its wires along. Deleting it deletes them, and duplicating it copies none.
- **A wire that's fixed at a mast's top follows it,** when the mast's height is changed by typing, by the keys or by its Raise. It keeps its sag, no other mast changes, and it's all one Undo step.
  - Going up, it stops at the top of its other mast, or at the radius if that's lower, since above that it would count for nothing. One that's already above the radius stops only at its other mast.
  - Going down, the change is refused, naming the wire, if it would be fixed lower than its sag.
- A wire that's fixed below the top stays where it is, and the mast can't be lowered below it.
- A mast's advice counts the wires that would go up with it, and names each with its new height.
- A wire's advice keeps its sag, goes up to the radius or 60 m, whichever is less, and takes either mast up with it if that would be too short. It moves no other wire. An item lists masts before wires on a tie.
- Advice that has only tried raising says just that. If a wire is above the radius, and fixing it at the radius with its sag kept would cover an exposed item, the wire's panel and the item's both say so, with that height. It has no button, so type the height.
- A file is refused if a wire in it has a missing mast, or is outside the limits above. One that's only above the radius opens. An older version of the page opens a plan without its wires, and loses them if it saves it.
- The section marks a wire at the level where it's judged. It runs along a wire that's within 1 m of it and veers by no more than 1 in 10. Where the sphere rests on a wire, its height is read out to a centimetre, and elsewhere to a tenth of a metre. The 3D view draws a wire as it hangs.
- Where a wire passes over equipment, pointing picks the equipment. Every wire is also listed in the site's panel.

## Limits

It's a planning aid. Clearances and earthing aren't modelled.

- **Verdicts and increases go by samples.** An item that the sphere touches only *between* samples passes, but it's marked "Protected*" and the headline warns of it. With samples 5 m apart, such a top can be over half a metre too tall. An increase that's said to "cover all that's exposed" can leave that mark.
- **The sphere has no tolerance,** since a real mast is thicker than 1 mm. Its centre is only tried on whole millimetres, so a gap that it fits by less than that can count as closed. A top below is then "Protected" while the section shows the sphere on the ground. For example, take Level I, masts of 40 m at (69.5, 25.5), (37.5, 45.5) and (38.5, 13.5), and a 2 m square top, 3 m high, at (50, 30).
- The ground is level, and equipment shelters nothing.
- Masts and wires go up to 60 m.
- The 3D view draws each piece whole, after those behind it. Where items cross there may be no right order, and one can then cover a piece that's in front of it.
- If an end of the section's line is outside the fence, because the site shrank or a file says so, the line goes back to the middle of the site, with no message. The plan is kept. But a file with an end that's outside 0 to 300 m is refused, as for any number out of range.

## Where the brief was silent

- Only masts, wires and the ground hold the sphere off, and a graze counts as a touch. A mast is a vertical line, which the sphere can also lean on from the side.
- Equipment is a box that's square to the fence, and its footprint is its foundation. Equipment and roads may cross each other. A mast needs a clear footing of 2 m by 2 m.
- A label tries each side of its piece, and then its name alone. If it would still hide another label, equipment or a scale, it's left out until there's room or its piece is selected. It may lie on an item that's much larger than itself.
- Advice names five items at most that it can't cover, and counts the rest. The nearest come first, going by the gap on the plan from the item's footprint to the mast's centre or the wire.
- Lengths go in steps of 0.1 m, and drags in steps of 0.5 m. A site goes up to 300 m a side and 200 pieces. With that many, a move takes under a second in an ordinary yard, and 2 to 5 s if the masts are packed together or nearly all the pieces are wires that cross. The slowest case found is a 290 m square top that's exposed in strips between 55 slanting wires. That takes 7 s when it's sampled every 0.5 m, and over a minute at 0.1 m.

## What's proved

A point is *exposed* if a sphere can touch it without entering the ground, a mast or a wire that counts ([sphere.stet](site/src/rules/sphere.stet)).

**The plan**

- **Adding a mast or a wire never exposes a point that was protected.** Nor does raising a mast, with the wires that follow it. A mast can always be raised, up to 60 m.
- **Every wire joins two different masts of the plan, and is fixed no higher than either.** Its sag is no more than its height, and no two wires join the same masts. A wire is refused only for breaking those rules, or for having a piece's id.
- A new wire starts with the height and sag that are given above. Moving or renaming a mast changes no wire's height or sag, even if the span grows. Deleting a mast deletes just its own wires.
- **Changing a mast's height changes no other mast, no wire's sag, and no wire that wasn't at its top.** Each wire at the top follows it. Going up, the wire stops at the top of its other mast, and one that counts also stops at the radius.
- Lowering a mast is refused only if that would fix a wire lower than its sag, or leave one above the mast.
- A wire counts if it's fixed no higher than the radius, and only then. It holds the sphere off at its height less its sag, between its masts' centres.
- The wires that are found to sag too little are just those that count and sag less than 1% of their span.
- A new piece or wire never takes another's id, and there's an id for it until the plan has 200.
- No mast stands on a road, a foundation or another mast's footing. Every piece is inside the fence, and so are both ends of the section's line.

**The verdicts**

- **An item passes when all its sampled top points are protected, and only then.** Samples reach the top's edges, and no point of it is more than half the sampling distance from one, either west to east or north to south.
- **Every item gets exactly one verdict,** protected or exposed.
- An item's count of exposed samples is exact. The patches to shade take in just those samples.
- An item has the * mark if it passes though some point of its top is exposed, and only then.
- A margin goes by the greatest height at which the item's whole top would be protected. An item has no margin only if some of the ground under it is exposed.
- The site's verdict is "Everything is protected" if it has equipment and no point of any top is exposed, and only then. The items that it counts as exposed are just those that fail.

**How much higher**

Advice looks at raising one mast or wire, and at lowering one wire to the radius. To *cover* an item is to make it pass. Lowering a mast is never tried, though that may cover an item by bringing down wires that are above the radius.

- **Raising a mast or a wire to the height that's found covers the item and exposes no point, and no smaller increase covers it. If none is found, no increase does,** up to 60 m for a mast, and up to the radius or 60 m for a wire, whichever is less.
- A raised mast takes up the wires at its top. A raised wire keeps its sag and moves no other wire, and a mast of its that's too short goes up to the new height.
- What the advice lists as going up too is exactly what else Raise changes, with the right heights.
- The headline figure is the least increase that covers, at once, all the exposed items that the mast or wire can cover. If that's all of them, every item on the site then passes.
- **A wire is offered at the radius if it's above it, and fixing it there with its sag kept is allowed and covers the item, and only then.** If any fixing height would cover an exposed item, higher or lower, then the wire's advice and the item's both offer a height.
- A mast's or a wire's advice leaves out no exposed item, and an item's leaves out no mast or wire that could cover it by being raised. Both have the smallest increase first, and masts come first on a tie.

**Where the proofs stop**

- They cover points and spheres' centres on whole millimetres, and heights in steps of 0.1 m. So a top can be called protected below a gap that the sphere fits by less than a millimetre (see Limits).
- They take the formulas for *exposed* as given. Tests compare those with the textbook's figures, and compare a wire with a close row of masts.
- They're about calls that return, so they don't rule out a panic or a slow search. That a wire's sums don't overflow on the largest site is only tested.
- They end at the values that rules/ gives the page. They don't cover what the page passes in, or what it does with the answers.

## What's checked as it runs

- A file or a saved plan is checked as it's read. It's refused if a number is out of range, an id is repeated, a piece is outside the fence, a mast's footing isn't clear or a wire breaks its rules.
- Advice for a mast or a wire is only worked out, or taken, if that is in the plan as it stands.

## What's only tested

- All that the page shows and does: the table, the figures, drawing the shaded patches, **that the sampling distance is shown**, each level's radius, dragging, stringing, the keys, finding a place for a new piece, the warnings for a wire that counts for nothing or sags too little, which items the advice names, how it words what goes up too and that it only tried raising, which wire a refusal names, the order of drawing in 3D, Undo, saving and files. Page tests read back figures and drawings, and compare them with answers worked out by hand.
- That a finger finishes an entry in every field, as a mouse does. The tests use Chromium's emulated touch, and not a real device.
- That a length is taken as it's written, or refused with a message. A test compares short runs of keys with a slow model.
- That Undo has no limit. The page is tested over 202 changes, and its history over 20,000. On the fullest plan, each move adds about 1 KB.
- That labels keep clear of each other, the equipment, the section's line and the scales. Their widths are estimated, and tests measure them in Chromium, so a much wider font could make two touch.
- That the work on a top grows with its sides and not its area, going by the number of patches.
- That the plan is saved in the storage that Stet restores after a crash. No test kills a browser.
- The subtractions that turn a proved height into a margin or a listed increase, and that the Raise button passes on that height.
- The protected zone, the section and the 3D net. They come from a quicker method in floating point, which no verdict depends on. On generated layouts, its heights agree with the proved search to within 5 cm. Those have up to eight masts of up to 60 m, scattered, in a ring or with up to six wires, at all four levels and under spheres of 10 m and 100 m. If a mast is as tall as the radius, the sphere leaves a sheer wall beside it, so the two may also be 5 mm apart on the plan.
- The section's drawn line, which is within another 5 cm of those heights, or 5 mm to one side. The 3D net only has them at its knots. It runs straight between those, and on a large site can be several metres too high beside a mast.

## The code

In site/src, rules/ has the proved rules, geometry/ the sums behind the drawings, state/ the vars and what changes them, and views/ the markup and its styles.

It uses Stet's look, data_table, panes, gestures, undo, uploads, icons, dialog, menus, tabs, toasts, tooltips and shortcuts. It leaves out extra/zoomable, which takes drags and the arrow keys for panning and scales labels with the picture. Here those move masts, so the plan uses extra/gestures directly.
