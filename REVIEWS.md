# Reviews

## 2027-01-08, at 98985c9

**No bug found.** Four things are left for the owner, below.

Tried on the world, with no page:

- 700 random sessions on cloths from 40 by 40 to 160 by 90, each of 40 rubs, tears, loops, taps, touched balls and take-outs, with and without moths. Every thread stayed anchored, the wool added up, no finished thread lay over a hole, and every mark and hole was darned in the end. Taking out a darn that had just been finished gave back the cloth, its strands and the tally.
- Opening a cloth of every size, and taking out its first darn. Leaving 48 cloths to the moths: none had over 3% of old cloth after 15 minutes.

Tried on the built page in Chromium, with a software GPU:

- A mouse, keys and fingers. Take out twice, U behind the New cloth question, N in mid-stroke, a loop that strays onto the bar, a pinch in mid-loop, and a reload that's called off.
- A crash of the GPU's process, a window too short to show any cloth, turning a phone round, and 27 layouts.
- Three darns over the whole cloth, which were then taken out, rubbed and torn. Frames averaged 41 ms of the processor at worst.

A real GPU, a real phone and other browsers weren't tried.

### For the owner to decide

1. **Just after a weave is chosen, C changes the weave and not the tool.** Choose Tear, choose twill from the list, press C, and draw a loop. The weave has become chevron and the tool is still Tear, so the loop's middle falls out, which nothing undoes. Here the old cloth went from 86% to 74%. T likewise chooses twill, and R and U do nothing. README.md says that letters go to a list that has the focus. Should the shortcuts win once the list has closed?
2. **Moths can spoil a large darn for minutes.** At 1×, with moths on, tear a zigzag four times across a cloth of 125 by 72 cells, and watch. Its darn takes 27 seconds if nothing spoils it. Over 20 seeds the median wait for a darn was about a minute and a half, and the worst was 211 seconds, with 14 darns unpicked. A mark of 80 by 50 cells, once Chalk was put down, took up to 245 seconds and was unpicked 12 times. Each unpicking follows the rules. Should moths keep off the darn in hand?
3. **A slow pinch tears the cloth.** With Tear, a second finger that lands 0.35 seconds after the first leaves a hole, and one at 0.1 seconds doesn't. That's README.md's fifth of a second. Is it long enough?
4. **On a phone narrower than 382 pixels, the Weft list runs off the right edge,** by 7 pixels at 375, by 22 at 360 and by 62 at 320, and the page doesn't scroll. The tickets ask only for 390, where it fits.
