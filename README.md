# Snap the Peace Brittle

A puzzle game on a canvas. Two feuding neighbors will make up if a slab of nut brittle breaks the way they both want. There are twelve feuds along Brittle Lane, and then fresh batches without end.

1. **Turn** the slab over the table's edge, by dragging the ring or the slider.
2. **Scratch** it, by dragging on the sugar. You only have a short length.
3. **Press.** The pieces are weighed, their nuts are counted, and each scowl softens to suit.

After a miss, the slab goes back together with your scratch still on it, and **Study** shows why the crack went where it did. **Move** carries the scratch over, so that it needn't be drawn again. Peace within two presses earns three stars, and within five earns two. One hint shows the angle and limits you to two stars, and a second shows the scratch and limits you to one. It can be played by keyboard too, and the **?** button says how.

In a window of any one size, the whole slab keeps its place and size throughout a feud. A phone of 360×640 or 844×390 shows the whole ring, at least 220 pixels across, with the wishes and their results, the faces, the note and the controls, and doesn't scroll. The quotes go to make room. In a much smaller window, the page scrolls under the controls.

That's with the browser's usual font of 16 pixels. With a larger one, up to 24, the words grow, and the page scrolls under the controls if they need more room. On a narrow phone the note and the cards then go under the slab, one below another.

It's written in Stet, whose pages are experimental. It has only been tried in Chromium.

    stet run --watch    # serves it at http://127.0.0.1:8080
    stet test --scripts # needs Node 22.15 or later, and Chromium
    stet prove
    stet release        # writes the site to site/dist

## Moving a scratch

**Move**, or the M key, is available whenever Wipe is, and looks pressed while it's on. Meanwhile:

- A drag that would have scratched carries the whole scratch instead, the way the pointer goes and as far. It needn't start on the scratch.
- The arrows move it 5 mm, or 1 mm with Shift, unless the slider has the focus. Choosing Move gives the focus to the slab, where Space then does nothing.
- Directions are as they're seen on the screen, and the slab turns as it always does.
- The scratch left stays the same, even if it's 0 mm.
- Each drag or arrow that leaves the scratch somewhere new is one step for Undo. An arrow or a shortcut in the middle of a drag ends the drag there.

Choosing Move again turns it off. So do Escape, a press, a hint, Study, a reload, a visit elsewhere, and a Wipe or an Undo that leaves no scratch. A moved scratch is the player's scratch from then on, and the red line and the misses stay where they were.

**A scratch keeps the shape that it was drawn in.** Moved away and back to the same place, it's the same scratch, even after a press, more strokes, Undo, Go from here, a reload or a visit elsewhere. A stroke that's drawn across a nut or close beside one has that gap or bend as part of its shape.

**A nut or the rim pushes it aside while it lies there.** A scratch is always on the sugar, so a nick that's carried onto a nut or within 2.4 mm of one is pushed straight out from the nut's center, and the stroke may part there. One that's carried off the slab is pushed back toward the pivot as far as the rim. The other nicks lie where they were carried, and none is lost.

**The rim pushes no nick back by more than 5 mm.** A drag or an arrow that would end with more takes the whole scratch as many whole millimeters that way as it can. The next one starts from there.

## Studying a miss

A try keeps its last ten misses. **Study**, or the S key, opens the latest, except during a press or after a win. From the plates, it first does what Try again does.

Study shows the whole slab as it was pressed, with that press's angle, scratch and crack, and its results and scowls on the cards. The note gives the press's number and angle, and how much of its scratch the crack used, if it had any. A nick's 2 mm are used if it reaches the middle of a seam that cracked. The crack is a bold red line, as it is after Try again, with the scratch's groove on top.

- **Earlier** and **Later** step through the misses, and stop at each end. S goes back to the latest.
- **Done**, Escape, a reload or a visit elsewhere returns to the scratch and angle that the player had.
- **Go from here** returns with that miss's scratch and angle. One Undo brings back the player's scratch, and leaves the angle. It's a step for Undo even if the two scratches are the same. The presses, the hints and the last crack stay as they are.
- Meanwhile nothing scratches, moves, wipes, undoes, turns, hints or presses. Study's buttons take the place of the other controls.

**Why not here?** A tap, a drag, or the arrows and Space pick a spot, which is marked until the miss changes. The note gives the first answer that fits:

1. Off the slab, the press's own note again.
2. On a nut's oval, "Nuts never break."
3. Otherwise the answer is about the seam whose middle is nearest. If the crack took it, "The crack went through here."
4. If no crack could take it, "No crack can go through here."
5. Otherwise a dashed blue line shows the cheapest crack that takes it, with that press's scratch and angle. It runs from rim to rim, and never visits a corner twice. If it costs the same as the real one, "Just as easy, but ties go toward the table." If not, "This way is harder, by 11 mm of sugar." That's the difference in cost, in millimeters of plain sugar at the very edge, rounded up.

Of equally near seams, or equally cheap ways, it's always the same one.

## What's saved

The browser keeps the stars, and each feud's try, fresh batches too. A try is the scratch with the shape that it was drawn in, the angle, the presses, the hints, the last ten misses, and the last crack with its "Last try" results. It outlasts a reload, a closed page or a visit elsewhere, but Undo doesn't reach back past the return.

- A press counts as soon as it's made. A player who leaves during a miss or after it comes back to the whole slab, as Try again would leave it.
- A win ends the try, misses and all. Replay, or opening that feud again, starts a blank one, which can earn three stars and is saved like any other.
- Fresh batches leads to the first batch that isn't won. So the replay of a won batch outlasts a reload, but nothing leads back to it after a visit elsewhere.
- A try that was saved before there was Study carries on, with its last press as its only miss. In one that was saved before scratches kept their shapes, each counts as drawn where it lies.
- A saved try starts blank if it can't be read, or if no player could have made it on its slab. That's one with too long a scratch, a nick where a pin leaves none, or a moved nick that no move could have put there, on the slab or in any miss. It's also one with a miss that wins, presses without a miss, more misses than presses or than ten, or over a billion presses. It costs no stars, and no other feud's try.
- If the browser can't save, play goes on. The stars, the open feud, the tries and Mute then last as long as the page, and are saved at the first move after there's room. Stars that another tab has saved meanwhile are kept too. No move is saved ahead of a star, even one that would fit.
- Two tabs on the same feud needn't agree. Each plays its own try, and the one that moved last is saved.

## How a slab cracks

A slab is a honeycomb of grains about 4 mm across, and each nut, with the sugar just around it, is one large grain. A crack runs along the seams between grains, from the rim above the pivot to the rim below it, within 42 mm of the table's edge. A seam costs its length, times 10 for sugar, 2 for a scratch or 1 for a bubble, times a factor that grows steadily with its distance from the edge and has doubled at 25 mm. The slab turns about a fixed pivot in steps of 5°, and doesn't slide.

All of this goes by the middle of the seam, and distances are rounded to a tenth of a millimeter. A scratch is a row of nicks, one for each 2 mm that the pin travels, and reaches 2.4 mm from each. A nick that would be closer than that to a nut is pushed aside, so that it has seams to weaken. For these rules a nut is an oval, though a peanut is painted with a waist and an almond with a point.

**Dabs.** A dab costs 2 mm, like any other nick, and there's no charge for a new stroke. So a dotted scratch goes further than a solid one: twenty dabs cost 40 mm, and can lead a crack for about 100 mm.

**Ties** go toward the table. When two cracks cost the same, follow both from the top to the first seam where they differ, and the one whose seam is further over the table is taken. If those seams are level, it's the one that's further down. So when both ways around a nut cost the same, the crack goes to its left, and the neighbor on the right gets it.

**The honeycomb** is painted between the dotted lines, and turns with the slab. The sugar needn't be equally strong in every direction, so long as the player can see why. How the honeycomb lies matters, since a crack zigzags more in some directions than in others. On a plain disc, a scratch that's 15 mm from the edge has to be 14 mm long to draw the crack at 0°, and 28 mm at 30°. A lone nut that's within 2 mm of the edge may go either way, though always the same way for the same scratch and angle.

## The rules, and how they're kept

Several of these say that a nick is *on the sugar*, which means on the slab and at least 2.4 mm from any nut. The proofs take the code's word for which places those are, and that's only tested.

**The crack takes a least-cost path, with no luck.**
- Proved: no other way from rim to rim, within reach of the edge, costs less. Any that costs the same loses by the rule for ties. The search always ends, and finds a crack whenever there is one. A seam that's under a scratch or a bubble always costs less than it would as plain sugar. The pieces in play are always those that the current scratch and angle make. The compiler lets nothing but the sounds draw an unseeded random number.
- Those proofs take the costs, the reach and the seams' places on the screen from the code. These are only tested, against a plain model of the section above, on scribbled slabs at every angle.
- Also only tested: that every poured slab has a way across, and that no two seams are level both ways, so the rule for ties leaves no choice. Discs that look the same on the screen crack the same when their honeycombs are 60° apart. At any angle, a plain disc cracks within a grain of the edge, and a lone nut that's 2 mm to one side goes to that side.

**The weaknesses that it follows are visible.**
- Proved: a seam counts as a bubble just when it's in one of the slab's bubbles. Each of the slab's nuts is one grain, and no other grain counts as a nut. Scratching keeps the earlier nicks, and adds none on a nut or off the slab.
- Only tested: that a nut's grain is where the nut is, so that the crack goes around it, and the shapes of a bubble, a nut and the slab.
- Only tested, by reading the canvas: every bubble and nut on the lane is painted in its place, and each bubble at its size. In a sample from each of those slabs, just the seams within the crack's reach are painted. On one slab each, plain grains show nothing that isn't there, the dotted lines are 42 mm from the edge, and the running crack follows the seams that break.
- Only tested, by reading the canvas: the painted scratch shows just the sugar that's weakened, to within half a millimeter. That's tried for solid strokes, for a row of dabs, and for random dabs and short strokes on four slabs.
- Only tested, on generated slabs and strokes: that a drag makes any nicks at all, and the same ones at every angle. A stroke that's drawn close to a nut weakens an unbroken chain of seams, and every nut has sugar all around it for a crack to pass through.

**Every grain and every nut ends up in exactly one piece.**
- Proved: just that, and that each piece's weight and nut counts are those of its grains. The weights add up to all the grains', and the counts to the slab's nuts of each kind. Two grains only part where the crack runs between them.
- Only tested: that the grains weigh what the slab's area says, that each piece holds together, that the two lie on opposite sides of the crack, and that each goes to the right neighbor.
- Only tested: the drawn crack smooths the seams a little, but each grain's center and each whole nut is inside the outline of the piece that it's weighed with. That's tried for the lane's answers, for scribbles on its slabs at every angle, and on generated slabs. For one scratch the plates are read off the canvas too, and for two breaks so are the weights and tallies on the scales.

**Each slab comes with a tested scratch and angle that satisfy both neighbors.**
- Checked on every call: a puzzle is only made by tracing one stroke with the pin, and snapping its slab. A fresh batch is only served if that stroke also works 1.5 mm off, in each of eight directions.
- Proved: there's no way around either check. The player gets as much scratch as the answer was allowed, and can't use more. The second hint sets up a winning press.
- Only tested: that the lane's twelve answers pass the first check, in a browser too, and still work 1.5 mm off in those eight directions, and that all but the first need a scratch. Thirty fresh batches are tested likewise, and one is won in a browser. Nothing proves that the search for a batch ends.

**Each scowl softens according to the result.**
- Proved: a neighbor is delighted just when all their wishes are granted. Otherwise their mood goes by their grievance, which is a score for how far off their piece is. Any piece softens a scowl a little, and a smaller grievance never gives a worse mood. A try earns stars just when it's won, and a replay never lowers any feud's stars.
- Only tested: how large each grievance is, that a nearer miss gives a better mood and not just the same one, how many stars a win earns, that they're saved, and what the cards and faces show.

**Leaving a feud before it's won changes neither the next break nor its stars.**
- Proved: what's kept of a try that isn't won, with up to a billion presses, is always taken up again, with the same scratch, angle, presses, hints, misses and last crack, and the slab whole. Nothing is kept of a win. A try that's taken up is just the one that was kept. Its scratch is within the allowance and on the sugar, each of its misses is one that a player could have made, and its last crack is the one that its last press makes.
- Only tested: that the page saves after every move and under the right feud, that the saved text reads back to the last digit, and what a damaged try, a full store or a second tab does. Two players make the same random moves, one of them leaves after each, and they have to see the same words and figures.
- A try can still be lost to a second tab or a full store, as "What's saved" says.

**A star is saved whenever a later move is, and no saved star is lost.**
- Proved: when a page's stars are merged with those in the store, each feud gets the better of the two.
- Only tested: when that's done, and that a move waits for a star. Two tabs play at random while the store fills and empties, and one plays with a store that's full to its last character.

**The way shown through a seam is a real crack, and none through that seam is cheaper.**
- Checked on every call: Study checks what its search finds. If the check fails, the player gets an error and not an answer.
- Proved: a way that passes the check runs from rim to rim through the seam, and never visits a corner twice. No other such way is cheaper, with that miss's scratch and angle. A seam is only called impossible if there's no such way, and is called taken just when the crack took it. "Harder by" is the difference in cost, rounded up, and only a tie is called just as easy.
- Only tested: that the search always passes its check. That's tried against every route of small random networks, and for every seam of one crowded slab, where the dashed line also has to pass within 1.5 mm of the seam.
- Only tested, against a plain model on the lane's slabs: which answer a spot gets, which seam is nearest, the wording, and how much of the scratch was used. Page tests read the mark, the red line and the dashed way off the canvas, for a few misses.

**Moving changes nothing but the scratch, and one Undo puts it back.**
- Proved: a move leaves the angle, presses, hints, misses and last crack as they were. The moved scratch has as many nicks as the one that was picked up, so the scratch left is the same, and they're all on the sugar. Bringing back an earlier scratch gives exactly that scratch, and changes nothing else.
- Only tested, on the page: which scratch is picked up, how far a drag or an arrow asks it to go, what turns Move off, and that Undo gets the scratch from just before the move, to the last digit. One scratch that's bent around a nut is read off the canvas.

**Moving a scratch away and back gives the same scratch.**
- Proved: a move never changes where a nick was drawn, and carries them all equally far, which is the whole way if the rim allows. In any try, and any of its misses, where a moved nick lies depends only on where it was drawn and how far it has been carried in all. A move lays it at the place that those give if that's on the sugar, and the rim pushes it back from there by 5 mm at most.
- Only tested: that the distances of a trip away and back add up to nothing. They're floats, so the total is rounded to a ten-thousandth of a millimeter. Random trips on the lane's slabs, with presses and reloads, come back the same to the last digit.
- Only tested, on generated slabs and against a plain model: that this place is the right one, which way a nut or the rim pushes a nick, and that a scratch only stops for the rim, within 1 mm of where it has to. A nick that's carried to a nut's very center lies where it was drawn.

**Studying is free.**
- Proved: a miss joins the try's last ten, and the crack that Study recalls is the one that its scratch and angle make. Go from here gives the player that miss's scratch and angle, and changes nothing else in the try.
- Only tested: that nothing else in Study changes the try, how the presses are numbered, what the cards show, and Undo. Two players make the same moves, one of them studies after each, and they have to see the same words, figures and stars.

**The slab stays put, and a phone shows everything.**
- Only tested: the slab's place through four feuds in 14 windows, and the view through the whole lane and one batch on four phones, Study included. Move, and each of Study's answers, is tried in No. 12, in three windows. That's with the Liberation fonts. In a much wider font the slab still stays put, but words may spill onto its ring.
- Only tested, with fonts of 17, 20 and 24 pixels: in No. 1 and No. 12, from opening to a win, nothing overlaps, everything can be scrolled to, and the slab stays put. That's in 70 pairs of a font and a window, none smaller than 320 pixels either way.

**After a graphics reset the picture comes back by itself.**
- Only tested: Chromium's GPU process is crashed in six scenes, and both canvases have to look just as they did.

**A sound is played when it's due, or never.** The browser gets a tenth of a second to start its sound. So a finger's first drag is silent, since a browser allows no sound until a finger has been lifted.
- Only tested, by measuring what's sent to the speaker: that drag, each kind of sound while the browser has stopped its sound, and a cheer that's cut off.

**A tap after a drag counts, however quick the drag was.** So a finger on the board or the angle's slider never scrolls the page.
- Only tested, with Chromium's emulated touch: a tap after each of six kinds of drag, at three speeds.

No claim covers drawing or input. Page tests drive the pointer, fingers and keys, and read back the cards and the canvas. They know things by their colors, so a new palette means changing looking.tests and the tests that use it. They know the scales' figures by their shapes, which has been tried with the DejaVu and Liberation fonts. Nobody has listened to the sounds.

## The code

The game is all in site/src.

| Files | What they hold |
|-|-|
| slab, honeycomb, recipe | What a slab is, and how one is poured |
| scratch, edge, routes, crack, pieces | Where it breaks |
| miss, detours, legs | Why it didn't break elsewhere |
| share, wishes, puzzle, round, progress | Judging, hints, stars and what's kept of a try |
| lane, batches, feud, neighbors | The puzzles and their stories |
| game, tries, study, moving, hand, keys, show, sounds | State, saving, input and timing |
| app, board, cards, controls, street, portrait, help, party | Views |
| borders, paint/ | The canvas |

Among the tests, model.tests is the plain model of a crack and of Study's answers, shape.tests is that of a moved scratch, and weaknesses, snapping and scales compare the canvas with the rules. The scripts in test/ drive the built site in Chromium, for what a page test can't set up: a font size, a graphics reset, refused sound, a flick and a store that's really full.

Changing how a slab is poured, where a nick goes, what a seam costs or how a tie is settled changes the lane's slabs or cracks. lane.tests then says so, and the answers in lane.stet have to be found again. A saved try names its feud and not its slab, so it would then be taken up on the new slab if it fits.

The page uses Stet's look, icons, dialog, tooltips, shortcuts and extra/undo. It leaves extra/gestures, which pans and zooms and has no turning, and toasts, since a result has to stay beside the pieces until the player moves on.
