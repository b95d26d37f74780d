# Reviews

## 2027-01-08, at 98985c9

**No bug found.** Four things are left for the owner, below.

Tried on the world, with no page:

- 700 random sessions on cloths from 40 by 40 to 160 by 90, each of 40 rubs, tears, loops, taps, touched balls and take-outs, with and without moths. Every thread stayed anchored, the wool added up, no finished thread lay over a hole, and every mark and hole was darned in the end. Taking out a darn that had just been finished gave back the cloth, its strands and the tally.
- Opening a cloth of every size, and taking out its first darn. Leaving 48 cloths to the moths: none had over 3% of old cloth after 15 minutes.

Tried on the built page in Chromium, with a software GPU:

- A mouse, keys and fingers. Take out twice, U behind the New cloth question, N in mid-stroke, a loop that strays onto the bar, a pinch in mid-loop, and a reload that's called off.
- A crash of the GPU's process, a window too short to show any cloth, turning a phone round, and 27 layouts.
- Three darns over the whole cloth, which were then taken out, rubbed and torn. Frames averaged 41 ms of the processor at worst.

A real GPU, a real phone and other browsers weren't tried.

### For the owner to decide

1. **Just after a weave is chosen, C changes the weave and not the tool.** Choose Tear, choose twill from the list, press C, and draw a loop. The weave has become chevron and the tool is still Tear, so the loop's middle falls out, which nothing undoes. Here the old cloth went from 86% to 74%. T likewise chooses twill, and R and U do nothing. README.md says that letters go to a list that has the focus. Should the shortcuts win once the list has closed?
2. **Moths can spoil a large darn for minutes.** At 1×, with moths on, tear a zigzag four times across a cloth of 125 by 72 cells, and watch. Its darn takes 27 seconds if nothing spoils it. Over 20 seeds the median wait for a darn was about a minute and a half, and the worst was 211 seconds, with 14 darns unpicked. A mark of 80 by 50 cells, once Chalk was put down, took up to 245 seconds and was unpicked 12 times. Each unpicking follows the rules. Should moths keep off the darn in hand?
3. **A slow pinch tears the cloth.** With Tear, a second finger that lands 0.35 seconds after the first leaves a hole, and one at 0.1 seconds doesn't. That's README.md's fifth of a second. Is it long enough?
4. **On a phone narrower than 382 pixels, the Weft list runs off the right edge,** by 7 pixels at 375, by 22 at 360 and by 62 at 320, and the page doesn't scroll. The tickets ask only for 390, where it fits.

## 2027-01-08, at 99ea540

**One bug found,** which is rare but can't be undone. Two more things are left for the owner. This review looked where the one above didn't, and that one's four questions still stand.

Tried on the world, with no page:

- 250 sessions of scribbled marks among rubs, tears and take-outs, many at the hem or in holes, which made 4,955 darns. No darn was spoiled unless it was disturbed. Each mark was covered, in its own wools, and its weaving went over two cells past it only near damage. No sound cell was left with nothing to see.
- 1,500 seeds of a new cloth at each of three sizes, and one square darned 101 times.

Tried on the built page in Chromium, with a software GPU that mostly skipped its drawing:

- 14 minutes of moths at 10×, which made over 600 darns. The page's heap stayed under 20 MB.
- About 2,900 random touches, clicks, keys, turns of the wheel, resizings and losses of the GPU, with no error.
- The lists of wools and directions, by mouse, finger and keys. Keys after "Take out" is disabled, two mouse buttons at once, a loop that leaves the window, Back to the page, and screens up to 5120 by 1440 at several pixel densities.

A real GPU, a real phone, other browsers and the browser's right-click menu weren't tried.

### Bug

1. **If the browser asks about leaving in mid-stroke, the mouse goes on tearing with no button held.**
   - *Input:* At 1100 by 700, send the moths away, let the four old holes be darned, and choose Tear. Press at pixel (100, 60), drag to (130, 60), and reload with the button still down. Let go while the browser is asking, and choose to stay. With no button held, move the mouse through (400, 60), (400, 500), (100, 500) and (100, 60).
   - *Right answer:* The cloth stays as it was when the browser asked. A mouse that only hovers wears nothing, and the viewer has just chosen to keep this cloth.
   - *What it did:* It tore along the whole path, and the middle fell out with a finished darn in it. The old cloth went from 86% to 58%, and the bar still said "Waiting for your hand". Rub sticks in the same way, until the mouse leaves the picture. If the button is let go before the reload, the same moves do nothing.

### For the owner to decide

1. **A double click on a wool in its list can rub out a mark.** At 1100 by 700, chalk a square from pixel (400, 60) to (700, 360), open Warp, and double-click poppy. The first click closes the list, and the second taps the cloth that was under it. The mark went, and its darn was unpicked. Should the cloth ignore a press just after a list closes?
2. **A touch that the browser cancels still tears.** With Tear, a finger that moved 60 pixels and was cancelled after about a tenth of a second left a hole, though a pinch that soon leaves none. A phone may cancel a touch for a palm or a swipe of its own. README.md says only that it drops a line of chalk. Should it drop a tear that hasn't shown yet, too?
