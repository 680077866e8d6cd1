# Snap the Peace Brittle

A puzzle game on a canvas. Two feuding neighbors will make up if a slab of nut brittle breaks the way they both want. There are twelve feuds along Brittle Lane, and then fresh batches without end.

1. **Turn** the slab over the table's edge, by dragging the ring or the slider.
2. **Scratch** it, by dragging on the sugar. You only have a short length.
3. **Press.** The pieces are weighed, their nuts are counted, and each scowl softens to suit.

After a miss, the slab goes back together with your scratch still on it. Peace within two presses earns three stars, and within five earns two. One hint shows the angle and limits you to two stars, and a second shows the scratch and limits you to one. Stars are kept in the browser, but a try that's under way isn't. It can be played by keyboard too, and the **?** button says how.

It's written in Stet, whose pages are experimental. It has only been tried in Chromium.

    stet run --watch    # serves it at http://127.0.0.1:8080
    stet test           # needs Node 22.15 or later, and Chromium
    stet prove
    stet release        # writes the site to site/dist

## How a slab cracks

A slab is a honeycomb of grains about 4 mm across, and each nut is one large grain. A crack runs along the seams between grains, from the rim above the pivot to the rim below it, within 42 mm of the table's edge. A seam costs its length, times 10 for sugar, 2 for a scratch or 1 for a bubble, times a factor that grows steadily with its distance from the edge and has doubled at 25 mm. The slab turns about a fixed pivot in steps of 5°, and doesn't slide.

Two cracks often cost the same. Follow both from the top to the first seam where they differ, and the one whose seam is further over the table is taken. If those seams are level, it's the one that's further down. So a nut that lies evenly across the edge goes to the neighbor on the right.

## The rules, and how they're kept

**The crack takes a least-cost path, with no luck.**
- Proved: no other way across, along seams within reach of the edge, costs less. The search finds a crack whenever there is one. A scratch or a bubble always makes a seam cheaper than plain sugar. The pieces in play are always those that the current scratch and angle make.
- Only tested: the costs themselves, and the geometry that says which seams are scratched, in a bubble or in reach. It is also only tested that the search ends, that every poured slab has a way across, and that the honeycomb doesn't pull a crack through a plain disc more than a grain off the edge.

**Every grain and every nut ends up in exactly one piece.**
- Proved: just that, and that each piece's weight and nut counts are those of its grains, and add up to the whole slab's. Two grains only part where the crack runs between them.
- Only tested: that each piece holds together, that the two lie on opposite sides of the crack, and that each goes to the right neighbor. The drawn crack smooths the seams a little, and a test checks, for the lane's answers, that each grain is drawn in the piece that it's weighed with.

**Each slab comes with a tested scratch and angle that satisfy both neighbors.**
- Checked on every call: a puzzle is only made by snapping its slab with its answer. It's proved that there's no other way to make one, that the player's allowance is the answer's and can't be exceeded, and that the second hint sets up a winning press.
- Only tested: that the lane's twelve answers pass that check, in a browser too, and still work 1.5 mm off, and that all but the first need a scratch. Thirty fresh batches are tested likewise, apart from the 1.5 mm.

**Each scowl softens according to the result.**
- Proved: a neighbor's grievance is zero just when all their wishes are granted, and only then is their mood a full smile. Any piece softens a scowl a little, and a smaller grievance never gives a worse mood. A replay never loses a star.
- Only tested: how large each grievance is, and what the cards and faces show.

No claim covers drawing or input. Page tests drive the pointer, fingers and keys, and read back the cards and parts of the canvas. The figures on the scales were checked by eye, and a test only compares their widths. Nobody has listened to the sounds.

## The code

It's all in site/src.

| Files | What they hold |
|-|-|
| slab, honeycomb, recipe | What a slab is, and how one is poured |
| scratch, edge, routes, crack, pieces | Where it breaks |
| share, wishes, puzzle, round, progress | Judging, hints and stars |
| lane, batches, feud, neighbors | The puzzles and their stories |
| game, hand, keys, show, sounds | State, input and timing |
| app, board, cards, controls, street, portrait, help, party | Views |
| borders, paint/ | The canvas |

Changing how a slab is poured or what a seam costs changes the lane's slabs or cracks. lane.tests then says so, and the answers in lane.stet have to be found again.

The page uses Stet's look, icons, dialog, tooltips, shortcuts and extra/undo. It leaves extra/gestures, which pans and zooms and has no turning, and toasts, since a result has to stay beside the pieces until the player moves on.
