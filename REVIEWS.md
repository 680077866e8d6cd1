# Reviews

## 2027-01-09, at 6663a4f, after Move

Points are in millimeters from the pivot, as seen on the screen, right and then down. Each case starts with nothing saved, and was seen on the built page in Chromium.

### Bugs

There's one, which shows in two places. It bears on README.md's open question.

**1. Move tears a scratch at a nut, and crushes it at the rim, where it's said to bend.**

- **At a nut.** In No. 7, turn to 255°, and drag through (-6, -23), (-26, -8), (-25, 7) and (-18, 22). A press now would win. Instead type M and the right arrow twice. The stroke comes apart at the pistachio, with 14.5 mm between two nicks. Press, which misses, and Try again. Type M and the left arrow twice. The scratch is back where it was drawn, with a gap of 15.5 mm, and it misses too: 89.4 g and 99.4 g, with a pistachio "1 too many".
- **At the rim.** In No. 1, drag from (0, 40) to (0, 81), which uses 40 mm. Choose Move, and drag from (0, 0) to (0, 60). All twenty nicks are now on one point. Type M twice, and drag from (0, 0) to (0, -60). The scratch is a single dot that still costs 40 mm. Press, and Study says "The crack used 40 of your 40 mm."
- **The right answer** is one unbroken stroke, about as long as it was drawn. The ticket has Move carry "the whole scratch" and use none up. How to play says that it "bends at a nut or the rim", and README.md said that it's "as long as the one that was picked up".

Each nick does go where README.md's rule for one nick says, and README.md says that a bend stays once Move is off. But neither the owner nor the player was told that a stroke can break or shrink. Undo mends it, though not after a reload or a visit elsewhere.

### For the owner to decide

Each of these could hurt a player, and may be meant.

1. **A press makes a bend permanent,** since it turns Move off. So moving, pressing and moving back can give a different scratch, which is the very thing that Move was to spare the player. Of 88 such trips of 5 or 10 mm with the lane's answers, two no longer won, in No. 7 and No. 10.
2. **A second tab wipes out a try, and forgives its hints.** Open No. 2 in two tabs. In one, scratch, miss three times and take both hints. Turn right once in the other, and reload the first. It has no scratch, presses or hints, so three stars are on offer again. README.md allows this.
3. **A star that's won while the store is full isn't saved along with the tries.** With saving refused, win No. 1 and choose Next feud. The page does warn that it couldn't save. Make room, scratch No. 2 and reload. The scratch is kept, and No. 1 has no star.
4. **The replay of a won batch can't be reached again.** Win Fresh Batch No. 1, reload, scratch it and visit No. 1. Fresh batches then opens No. 2. The ticket for Study settled this, but it does mean that a won batch's stars can't be bettered later.
5. **The arrows go on counting past the rim.** In No. 1, drag from (-25, -30) to (-25, 11). Type M, and the up arrow 60 times, as holding it for two seconds would. The scratch then doesn't leave the rim until the 39th down arrow.
6. **Escape only hides a tooltip, if one is showing.** With Move on, rest the pointer on Undo, or Tab to it, and type Escape. Move stays on until a second Escape. Study stays open likewise, with the pointer on How to play.

### What else was tried

None of this found a fault.

- The ticket's first two cases, and Move by finger, with a second finger, a canceled touch, a phone turned in mid-drag, and a drag that leaves the canvas.
- About 6,000 random steps of scratching, moving, turning, pressing, Study, Undo, reloads and visits. A model checked that Undo is exact, when Move is on, and that a move changes only the scratch.
- Twelve lane slabs and twelve batches at all 72 angles, each with a moved scribble and 25 of Study's spots. A sample of those tries was saved and taken up again.
- The whole lane, the party and 60 batches, won by hints. No feud took a second to open.
- Double clicks on Study and Go from here, a held Enter on Press, and wins in two tabs.
- No. 8 and No. 12 in 630 windows, five states each. The slab stayed put in all of them, and where the page didn't scroll, no control, card or note covered another.

No other browser, real phone or sound was tried.

## 2027-01-09, at 531ed4a, a second look

The code is the same as above, so that review's bug and questions still stand. This one looked at the browser's settings and mishaps, at sound, and at ties. Each case starts with nothing saved, and was seen on the built page in Chromium.

### Bugs

There are two, both in what's shown. Neither loses anything or changes a crack.

**1. With the browser's text set to "Very large", a card covers How to play, Mute and the end of the street.**

- **The input.** Set the browser's font size to 24 pixels, and open the game in a window of 1366×657, as on a small laptop. The DevTools command `Page.setFontSizes` sets that size.
- **What it did.** From the first screen on, the right card lies over No. 12, Fresh batches, Mute and How to play. Clicking them does nothing, and the page doesn't scroll. In No. 12 the gauges are also printed over both cards' "On this side of the edge". At 1280×632, No. 11 is covered too. At 1366×768, the same four buttons are covered in No. 8 and No. 12, but not in No. 1 or No. 4.
- **The right answer** is that every button can be seen and clicked, if need be by scrolling. README.md says that a window that's too small scrolls, and that a wider font only makes words "spill onto its ring". No button was covered at 16 or 20 pixels, or in a window of 1536×730 or 1920×950.

**2. After the browser resets its graphics, the slab is invisible until the next move, and the table is gone until a reload.**

- **The input.** In No. 1, drag from (-25, -30) to (-25, 11). Then have the browser lose its canvases and restore them, as it does when its graphics process restarts. The DevTools command `Browser.crashGpuProcess` does that, in a Chromium that's started with `--use-angle=swiftshader --enable-unsafe-swiftshader --enable-gpu-rasterization --ignore-gpu-blocklist`.
- **What it did.** The browser gave both canvases back, but ten seconds later there was still no slab, ring, scratch or table, and no message. The cards and controls looked ready for play. Turning brought the slab back. The table and floor stayed blank, even in another feud, until a reload.
- **The right answer** is the same picture as before, without the player having to make a move on a slab that they can't see. The game is all about the "visible weaknesses" and the table's edge. How often this happens on a real device wasn't measured.

### For the owner to decide

1. **A try that can't be saved gives no warning.** Open No. 1 and fill the store. Scratch, miss and show the angle, and nothing is said. After a reload the slab is blank, with no press or hint. README.md allows the loss. The page only warns if it can't save a star or a change of feud.
2. **On a phone, that warning covers the controls.** At 360×640 with a full store, visit No. 2. "Your changes couldn't be saved on this device." lies over nearly the whole bar, Press included, and was still there after 15 seconds. Dismiss clears it.
3. **A reload opens the feud that another tab chose.** Scratch No. 3 in one tab, and visit No. 5 in a second. Turn the slab in the first and reload it, and it shows No. 5.
4. **A finger's first drag is silent, and its sounds then play all at once.** On a touch screen, begin with a scratch of 38 mm, and then tap Turn right. The scratch makes no sound, and the tap's click is about seven times its usual peak, though still below a crack's. That was measured, and not heard.

### What else was tried

None of this found a fault.

- Batches 61 to 1,500 all open, and each one's answer makes peace. This and the next two were run as native tests.
- Study answered 169,000 seams, which is every one within reach for misses on the lane's slabs and twelve batches, at up to three angles each. Its check never failed, and each dashed way passed its seam.
- No tie was found on the table's side of a crack, in 125,000 seams beside the crack or at the rim. That was the lane at every angle, and with nine scratches at every 30°.
- The whole lane, the party and two batches, with the browser's storage blocked.
- The arrows and P under a dialog with Move on, keys with the slider in focus or after Wipe, Caps Lock, and a Cyrillic layout.
- Double taps and clicks on Done, Go from here and Try again, a dialog that opens under a finger, a right click in mid-drag, and Back to a page that was left during a press.
- Mute, dark mode and forced colors.

A tap that follows a very fast flick on the slab is dropped, but Chromium's emulated touch does that on a bare page too. No other browser or real phone was tried.
