# Snap the Peace Brittle

This is a puzzle game for the browser. Two feuding neighbors will make up if a slab of nut brittle breaks the way they both want. You turn the slab over a table's edge, scratch it to lead the crack, and press. There's no luck in it, since the crack always takes the cheapest way that you can see. There are twelve feuds along Brittle Lane, and then fresh batches without end.

## Run it

The game is written in Stet, whose pages are experimental, and it needs Node 22.15 or later. Run this in the project's folder, and open http://127.0.0.1:8080.

    stet run --watch

`stet prove` proves the claims, `stet test --scripts` runs the tests in Chromium, and `stet release` writes the site to site/dist.

## Win your first feud

The game opens at No. 1, The Hedge. Mrs. Abernathy, on the left, wants all the almonds, and Mr. Bellweather wants all the peanuts. Each gets the piece on their own side of the dashed line, which is the table's edge.

1. Drag the ring around the slab, or the Angle slider, until the angle reads 90°. The almonds are now all on the left.
2. Choose **Press**. The slab cracks, the pieces are weighed, and the note says "Peace at last!" and "3 stars, for 1 press."
3. Choose **Next feud**.

Every later feud needs a scratch too, which you make by dragging on the sugar. After a miss, **Try again** mends the slab with your scratch still on it, **Study** shows why the crack went where it did, and **Move** carries the scratch over. The **?** button explains these, and the keys.

## What's proved, and what's only tested

These are the rules that must always hold. No proof covers drawing or input. The proofs also take the code's word for which places are *on the sugar*, which means on the slab and at least 2.4 mm from any nut.

**The crack takes a least-cost path, with no luck.** It's proved that no other way within reach of the edge costs less, and that any that costs the same loses by the rule for ties. The search ends, and finds a crack whenever there is one. A scratch or a bubble always makes a seam cheaper, and the pieces in play are those that the current scratch and angle make. The compiler lets only the sounds draw an unseeded random number. The costs, the reach and the seams' places are only tested, against a plain model. It's also only tested that every slab has a way across, and that the rule for ties leaves no choice.

**The weaknesses that it follows are visible.** It's proved that a seam counts as a bubble just when it's in one, that each nut is one grain and no other grain is a nut, and that scratching keeps the earlier nicks and adds none on a nut or off the slab. It's only tested that a nut's grain is where the nut is, that a drag makes the right nicks, and that the canvas shows the nuts, bubbles, seams, scratch and crack where the rules have them.

**Every grain and every nut ends up in exactly one piece.** That's proved, as is that each piece's weight and nuts are those of its grains, and that two grains only part where the crack runs between them. It's only tested that the grains weigh what the slab's area says, that each piece holds together and goes to the right neighbor, and that the plates and scales show it.

**Each slab comes with a tested scratch and angle that satisfy both neighbors.** This is checked on every call, by tracing one stroke and snapping the slab. A fresh batch is only served if its stroke also works 1.5 mm off, in eight directions. It's proved that there's no way around either check, that the player gets just as much scratch as the answer was allowed, and that the second hint sets up a winning press. It's only tested that the lane's answers and thirty batches pass both checks, and that all but No. 1 need a scratch. Nothing proves that the search for a batch ends.

**Each scowl softens according to the result.** It's proved that a neighbor is delighted just when all their wishes are granted, that any piece softens a scowl a little, and that a smaller grievance never gives a worse mood. It's proved that a try earns stars just when it's won, and that a replay never lowers them. The size of a grievance, the number of stars, and the cards and faces are only tested.

**Leaving a feud before it's won changes neither the next break nor its stars.** It's proved that what's kept of a try, with up to a billion presses, is always taken up again as the same try, with the slab whole. It's also proved that nothing is kept of a win, and that a try is only taken up if its scratches fit the allowance and lie on the sugar, and its misses really miss. It's only tested that the page saves after every move and under the right feud, and that the text reads back to the last digit. A second tab or a full store can still lose a try.

**No move is saved ahead of a star, and no saved star is lost.** It's proved that merging two sets of stars gives each feud the better of the two. When they're merged, and that a move waits, are only tested.

**The way that Study shows through a seam is a real crack, and none through that seam is cheaper.** This is checked on every call, and if the check fails, the player gets an error and not an answer. It's proved that the check is right, that a seam is only called impossible or taken if it is, and that "harder by" is the difference in cost, rounded up. It's only tested that the search passes its check, which answer a spot gets, and how much of the scratch was used.

**Studying is free.** It's proved that a miss joins the last ten, that Study recalls the crack that its scratch and angle make, and that Go from here changes just the try's scratch and angle. It's only tested that nothing else in Study changes the try.

**Moving changes nothing but the scratch, and one Undo puts it back.** It's proved that a move keeps every nick, leaves them all on the sugar, and changes nothing else in the try, and that bringing back an earlier scratch gives exactly that one. Which scratch a move or an Undo is given, and how far a drag asks it to go, are only tested.

**Moving a scratch away and back gives the same scratch.** It's proved that a move never changes where a nick was drawn, and carries them all equally far, which is the whole way if the rim allows. Where a nick lies then depends only on where it was drawn and how far it has been carried, and the rim pushes it back by 5 mm at most. It's only tested that a trip's distances add up to nothing, which way a nick is pushed, and where the rim stops a scratch.

All the other rules are only tested, including those for the screen, sound and touch. The game has only been tried in Chromium, with emulated touch and the DejaVu and Liberation fonts. Nobody has listened to the sounds.

## The rules in detail

### Open questions

The game does each of these, and the owner hasn't said whether it should.

- A try that can't be saved gives no warning, though a star or a change of feud does. On a phone, that warning covers the controls until it's dismissed.
- A reload opens the feud that was chosen last in any tab.
- While a tooltip is showing, Escape only hides it, and leaves Move or Study on.

### Stars

Peace within two presses earns three stars, within five earns two, and otherwise one. The first hint shows the angle and allows two stars at most, and the second shows the scratch and allows one.

### How a slab cracks

A slab is a honeycomb of grains about 4 mm across, and each nut, with the sugar just around it, is one large grain. For these rules a nut is an oval, however it's painted. The slab turns about a fixed pivot in steps of 5°, and doesn't slide.

A crack runs along the seams between grains, from the rim above the pivot to the rim below it, within 42 mm of the table's edge. A seam costs its length, times 10 for sugar, 2 for a scratch or 1 for a bubble, times a factor that grows steadily with its distance from the edge and has doubled at 25 mm. All of this goes by the seam's middle, and distances are rounded to a tenth of a millimeter.

Ties go toward the table. Follow both cracks from the top to the first seam where they differ, and the one whose seam is further over the table is taken. If those seams are level, it's the one that's further down.

The honeycomb is painted between the dotted lines, and turns with the slab. A crack zigzags more in some directions than in others, so the sugar isn't equally strong in all of them, and a lone nut within 2 mm of the edge may go either way.

### Scratching and moving

A scratch is a row of nicks, one for each 2 mm that the pin travels, and weakens the seams within 2.4 mm of each. Every nick costs 2 mm and a new stroke costs nothing, so a row of dabs goes further than a solid line.

A nick is always on the sugar. One that's drawn or carried too near a nut is pushed straight out from the nut's center. On the nut itself or off the slab, a pin leaves no nick. A carried nick is never lost, so it's pushed off the nut, which may part the stroke, or back toward the pivot as far as the rim. One that's carried to a nut's very center lies where it was drawn.

A scratch keeps the shape that it was drawn in, including any gap or bend that a nut made then. That lasts through presses, more strokes, Undo, Go from here, reloads and visits elsewhere.

**Move**, or the M key, is available whenever Wipe is, and looks pressed while it's on.

- A drag that would have scratched carries the whole scratch instead, as it's seen on the screen, and needn't start on it. That uses none of it up, and works with 0 mm left. The slab turns as it always does.
- The arrows move the scratch 5 mm, or 1 mm with Shift, unless the slider has the focus. Choosing Move gives the focus to the slab, where Space then does nothing.
- A move that the rim would push back by over 5 mm goes as many whole millimeters as it can, and the next starts from there.
- Each drag or arrow that leaves the scratch somewhere new is one step for Undo. An arrow or a shortcut in the middle of a drag ends the drag there.
- Choosing Move again turns it off. So do Escape, a press, a hint, Study, a reload, a visit elsewhere, and a Wipe or an Undo that leaves no scratch.

### Studying a miss

**Study**, or the S key, opens the latest of a try's last ten misses, except during a press or after a win. From the plates, it first does what Try again does. It shows the whole slab with that press's angle, scratch, results and scowls. Its crack is a bold red line under the scratch's groove, as it is after Try again. The note gives the press's number and angle, and how much of any scratch the crack used. A nick is used if it reaches the middle of a seam that cracked.

- **Earlier** and **Later** step through the misses, and stop at each end. S goes back to the latest.
- **Done**, Escape, a reload or a visit elsewhere returns to the player's own scratch and angle.
- **Go from here** returns with that miss's scratch and angle. It's always one step for Undo, which brings back the player's scratch and leaves the angle.
- Study's buttons take the place of the other controls, and nothing scratches, moves, wipes, undoes, turns, hints or presses.

A tap, a drag, or the arrows and Space pick a spot, which is marked until the miss changes. The note gives the first answer that fits. Of equally near seams, or equally cheap ways, it always takes the same one.

1. Off the slab, it gives the press's own note again.
2. On a nut, it says "Nuts never break."
3. If the crack took the seam whose middle is nearest, it says "The crack went through here."
4. If no crack could take that seam, it says "No crack can go through here."
5. Otherwise a dashed blue line shows the cheapest crack that takes it and visits no corner twice. The note says "Just as easy, but ties go toward the table." or, for example, "This way is harder, by 11 mm of sugar." That's in millimeters of plain sugar at the very edge.

### What's saved

The browser keeps the stars, the open feud, Mute, and a try for each feud or batch. A try is the scratch, the angle, the presses, the hints, the misses, and the last crack with its "Last try" results. Undo doesn't reach back past a reload or a visit elsewhere.

- A press counts as soon as it's made, so a player who leaves during a miss comes back to what Try again would have left.
- A win ends the try. Replay, or opening that feud again, starts a blank one, which can earn three stars.
- Fresh batches leads to the first batch that isn't won. So the replay of a won batch outlasts a reload, but nothing leads back to it after a visit elsewhere.
- A try that was saved before there was Study has its last press as its only miss. In one that was saved before scratches kept their shapes, each counts as drawn where it lies.
- A saved try starts blank if it can't be read, or if no player could have made it. That's one with a scratch that couldn't have been drawn or moved there, a miss that wins, presses without a miss, more misses than presses or than ten, or over a billion presses. It costs no stars, and no other try.
- If the browser can't save, play goes on. What it refused lasts as long as the page, and is saved at the first move after there's room. While a star can't be saved, tries wait too, even one that would fit.
- Two tabs on the same feud each play their own try, and the one that moved last is saved.

### The screen, sound and touch

- In a window of any one size, the slab keeps its place and size throughout a feud. In a much wider font than Liberation, words may spill onto its ring.
- A phone of 360×640 or 844×390 shows the whole ring, at least 220 pixels across, with the wishes and their results, the faces, the note and the controls, and doesn't scroll. The quotes go to make room.
- In a much smaller window, or with a font of over 16 pixels and up to 24, the page scrolls under the controls if it needs to. The top of site/style.css lists the layouts. In a narrow window with a scroll bar, the scratch's gauge is a little tight.
- After a graphics reset, the picture comes back by itself.
- A sound is played within a tenth of a second of when it's due, or never. So a finger's first drag is silent, since a browser allows no sound until a finger has been lifted.
- A tap after a drag counts, however quick the drag was. So a finger on the board or the angle's slider never scrolls the page.

## The code

The game is all in site/src. Start with tries.stet for the rules, or mode.stet for the state. Each file from mode to keys imports only files that come before it here.

| Files | What they hold |
|-|-|
| slab, honeycomb, recipe | What a slab is, and how one is poured |
| scratch, edge, routes, crack, pieces | Where it breaks |
| share, wishes, puzzle, tries, kept_try, progress | Judging, hints, stars and the saved forms |
| miss, detours, legs | Why it didn't break elsewhere |
| lane, batches, feud, neighbors | The puzzles and their stories |
| mode, saving, sounds, game | The state: the mode, the browser's store, the speaker and the open try |
| glide, history, acts, show | What follows the try: its drawn angle, Undo and a press's show |
| hand, study, visits, player, keys | What the player does |
| app, board, cards, controls, street, portrait, help, party | The views |
| borders, paint/ | The canvas |

Page tests take their steps from playing.tests, and know things on the canvas by their colors, so a new palette means changing looking.tests and the tests that use it. model.tests is the plain model of a crack and of Study's answers, and shape.tests is that of a moved scratch. Keep those, and the spec functions, apart from the code that they check. The scripts in test/ drive the built site in Chromium, for what a page test can't set up.

Changing how a slab is poured, where a nick goes, what a seam costs or how a tie is settled changes the lane's slabs or cracks. lane.tests then says so, and the answers in lane.stet have to be found again. A saved try names its feud and not its slab, so it would then be taken up on the new slab if it fits.

The page uses Stet's look, icons, dialog, tooltips, shortcuts and extra/undo. It leaves extra/gestures, which pans and zooms and has no turning, and toasts, since a result has to stay beside the pieces until the player moves on.
