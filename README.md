# Substation Lightning Mast Plan

A web page that rolls an imaginary sphere over a substation's lightning masts. It shades the equipment that the sphere can touch, draws a section along any line, and says how much taller a mast has to be. It runs in the browser with no server, and is written in Stet, whose pages are experimental.

    stet run --watch    # serves it at http://127.0.0.1:8080
    stet prove
    stet test           # the page's tests need Chromium
    stet release        # writes the site to site/dist

## Using it

It opens on a made-up yard, with two items exposed.

- **Add** masts, equipment and roads. Drag them, or type their places and heights. The verdicts follow as you drag.
- **Choose** a protection level or a radius for the sphere, and the sampling distance.
- **Select a mast** to see the least increase that covers each exposed item, or **select an exposed item** to see which masts could cover it. Raise makes the change.
- **Drag A and B,** or draw a new line, for the section. Point along it to see what holds the sphere up, or watch it roll in **3D**.
- The plan is kept in the browser, and changes can be undone. **File** downloads the plan, or the verdicts as CSV. **Help** lists the keys.

It's a planning aid. The ground is level, and shield wires, clearances and earthing aren't modelled.

## Where the brief was silent

- **An open question:** should an item pass if the sphere touches it only *between* samples? It does, since the brief goes by samples. But it's marked "Protected*", and the headline asks for finer sampling. An increase is also found by samples, so it can leave that mark.
- Only masts and the ground hold the sphere off. Equipment never shelters other equipment, and a graze counts as a touch. A mast is a vertical line, which the sphere can also lean on from the side.
- Equipment is a box that's square to the fence, and its footprint is its foundation. Equipment and roads may cross each other. A mast needs a clear footing of 2 m by 2 m.
- Lengths go in steps of 0.1 m, and drags in steps of 0.5 m. Masts go up to 60 m, and a site up to 300 m a side and 200 pieces. With that many, and half of them exposed, each move takes about half a second.

## What's proved

A point is *exposed* if a sphere can touch it without entering the ground or a mast. That covers every sphere whose centre is on a whole millimetre ([sphere.stet](site/src/rules/sphere.stet)). The proofs are about calls that return.

- **Adding a mast never exposes a point that was protected.** Nor does raising one.
- **An item passes when all its sampled top points are protected, and only then.** Samples reach the top's edges, and neighbours in a row or a column are at most the sampling distance apart.
- **Every item gets exactly one verdict,** protected or exposed.
- If an item passes without the * mark, no point of its top is exposed, even between samples.
- The height that's found for a mast covers the item, and no smaller increase does. If none is found, no height up to 60 m does.
- An item's whole footprint is protected at the height that its margin comes from.
- No mast stands on a road, a foundation or another mast's footing, and everything is inside the fence. A file is checked for that as it's opened.

## What's only tested

- All that the page shows and does: the table, the counts, the shading, **that the sampling distance is shown**, dragging, Undo, saving and files. Page tests read back figures and drawings, and compare them with answers worked out by hand.
- That the margin is the greatest possible, that the increases are listed in order, and that Raise puts the right height in the plan.
- The protected zone, the section and the 3D net. They come from a quicker method in floating point, which no verdict depends on. On generated layouts under a 25 m sphere, its heights agree with the proved search to within 5 cm.

## The code

In site/src, rules/ has the proved rules, geometry/ the sums behind the drawings, state/ the vars and what changes them, and views/ the markup and its styles.

It uses Stet's look, data_table, panes, gestures, undo, uploads, icons, dialog, menus, tabs, toasts, tooltips and shortcuts. It leaves out extra/zoomable, which takes drags and the arrow keys for panning and scales labels with the picture. Here those move masts, so the plan uses extra/gestures directly.
