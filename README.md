# Darning in Bright Wool

An old cloth lies on a table, beside seven scraps of wool. Wear holes in it, and a needle comes to darn them. It groups the close ones, chalks round them, picks a direction, lays a warp across and weaves a weft through it, thread by thread. Later darns anchor in earlier ones. If you only watch, moths keep the needle busy, and in a quarter of an hour or so the old cloth is nearly lost under a patchwork.

- **Rub** (R) by dragging to and fro, or by holding still. The cloth goes thin before it breaks, and darns wear out too.
- **Tear** (T) rips a line, and the darn follows a winding one. Tear a ring, and the middle falls out. Tear through the darn in hand, and it's unpicked and begun again.
- **Chalk** (C) a loop, and the needle darns that shape, over a hole, a thin place, an earlier darn or sound cloth. Choose the warp's direction and the two wools first, or leave them to the mender. Tap a mark to rub it out.
- **Take out** (U) the darn that was finished last, and what it covered shows again.
- **Touch a ball** to use its wool for the rest of the warp or the weft. Touch several in turn for stripes of your own. One that's too short for the next pass is replaced, and the mender chooses again.
- Choose one of seven **weaves**, change the **pace**, send the **moths** away (M), or start a **new cloth** (N) of another fabric.
- **Zoom** with the wheel, a pinch or the buttons. A finger's stroke shows a fifth of a second late, in case it's the start of a pinch.
- **With a keyboard,** Tab to the cloth. The arrows move a ring, and holding Space presses there, on the cloth or on a ball, with any tool. +, - and 0 zoom, and Shift with an arrow moves the view.

It needs a browser that has WebGPU. If the browser takes the GPU away for a while, the page says that it's waiting, takes no strokes and takes out no darn. The work then resumes where it stopped.

Nothing is saved, so a reload starts again. Once you've rubbed, torn or marked this cloth, taken out a darn or touched a ball, the browser asks before you leave. Zooming, the rest of the bar, a loop that's dropped and a press on the bare table don't count, and a new cloth starts untouched.

    stet run      # serves it at http://127.0.0.1:8080
    stet prove    # proves the rules
    stet test     # runs the tests, some of them in Chromium

## The rules

The cloth is a grid of cells, each one thread wide. A darn is finished only whole, with every pass that was planned. It's *spoiled* when:

- a thread in hand loses an anchor, or is cut;
- a pass has no anchor when its turn comes;
- the viewer's chalk takes it over or rubs it out (see Marks); or
- a new hole opens under a tail, which is the part of a thread between the weaving and an anchor. That holds for a thread that's still to be laid, too.

Only something that the viewer does can spoil a darn. A moth flies away hungry if its bite would touch an anchor of the darn in hand or the cloth under a tail, laid or not, or would cut loose a piece that has one. Anywhere else it feeds, even under the weaving.

Only Tear cuts. It cuts any laid thread within about three cells of the pointer, even over a hole. A thread counts as laid from end to end as soon as the needle sets out on it.

A spoiled darn is unpicked at once. Its threads come away, its dashes of chalk go, and the bar says so for a second at 1×. It mends nothing and adds nothing to the tally, and its wool stays used. A touched ball is treated as when a darn is finished. The damage is then planned afresh. Once finished, a darn is cloth like any other: when it's torn, what's left of its threads stays.

### Strokes and keys

- A pointer that isn't pressed never wears, cuts or marks the cloth. The page may not hear a button being let go, so the mouse's or the ring's stroke ends as soon as the browser opens its menu or asks about leaving, or the window loses the focus. It ends where it last was, and a line of chalk is dropped.
- If a release is lost in any other way, the page can't know until the mouse moves. The stroke ends then, and until then Rub or Tear goes on working where it's held.
- An interrupted touch keeps the wear that it has done, even in its first fifth of a second.
- While a list of weaves, directions or wools is closed, R, T, C, U, M and N do their usual jobs, even if it has the focus, and leave it as it is. While it's open, letters go to it. Space opens a list, the arrows or its letters find a choice, and Enter takes it.
- A press of the mouse, a finger or a pen that begins within half a second after a choice from a list does nothing to the cloth, the marks or the balls, however long it's held. That goes for a press on "Take out" too. The choice stands, and keys and pinches work at once.
- The page can't always tell that the weave which was already chosen has been picked again, since that list is the browser's own. Chromium on a desktop tells it. Where a browser doesn't, a press just after that works as usual.

### Marks

Chalk wears nothing and cuts nothing. Lifting closes its line with a straight one, and the *mark* is every cell inside the hem whose middle can't be reached from outside without crossing that loop. So it has every lobe, whichever way and however often the chalk went round. A gap of about a quarter of a cell or less counts as closed.

- A mark needs 16 cells, and there are five at most, counting one in hand. A loop that fails both is "Too small to darn". A pinch, an interrupted touch, a lost release, the ring's losing the focus or the loss of the GPU drops the line.
- A mark keeps the weave, the direction and the wools that were chosen when it was closed. The mender's own repairs take only the weave. The three that are Chalk's own are grayed out with the other tools, and are kept for a new cloth.
- Each mark gets one darn, whose threads end one step past it. Where that edge meets holes or thin cloth, the darn takes in all of that weak place. The dashes that show this are chalked when the darn is planned.
- Marks are darned in the order drawn, before the mender's own repairs. The darn in hand is finished first, unless it's the mender's own and a new mark shares a cell with its planned weaving, which spoils it. Like a hole, a mark waits while a hand or a moth is at work within seven cells, and nothing else is begun meanwhile. Until it's begun, the bar says "Looking at your mark" or "Waiting for your hand".
- While Chalk is the tool, the mender begins nothing of its own and no moth comes. One that's on its way turns back, and one that's feeding may finish. A new cloth still opens with its first darns.
- A spoiled darn's mark stays first in turn, and what it left to the mender is chosen afresh. A tap, which never strays over two cells, rubs out the newest mark under it, and spoils that mark's darn if it's in hand.
- If no ball has a mark's color when a pass needs it, a fresh one replaces a ball of the same shade, pale or deep. That's never the darn's other wool or the touched ball. It's the shortest that this darn hasn't used, if there is one. A ball of either of the mark's colors that's too short is replaced in the same color, even if it was touched.
- A touched ball takes over the rest of the warp or the weft, and if it runs out, the mark's wool resumes. Where a mark names just one wool, the mender crosses it with one of the other shade.

### Taking out

"Take out" works at once, with any tool, on the darn that was finished last. That may be a mark's, the mender's own or the one that the cloth opened with. The button is then disabled until another darn is finished. It's disabled while the GPU is away too, and a press that does nothing isn't kept for later.

- Each cell under the darn goes back to the strength that it had just before the darn was finished, or keeps its present strength if that's less. Earlier darns show again, with any wear that they've had since.
- Its threads come away whole, as a spoiled darn's do, even if it has been torn. The tally loses the darn and all of its wool, which stays used. Its mark doesn't come back.
- What reopens is damage like any other. So a piece that hung only by the darn falls out, and the darn in hand is spoiled if it loses an anchor or a hole reopens under a tail. Otherwise the work goes on, and marks keep their turns. Unless Chalk is the tool, the mender will darn the hole again.
- The bar says "Taking out the last darn" for a second at 1×. If a darn is spoiled meanwhile, the bar's second for that one follows.

### Proved

The claims are in site/src: in rules/, mending/mender.stet, mending/colorway.stet, patchwork.stet, touches.stet, world.stet and app.stet. The rules below share three gaps:

- Each is proved of one act, such as laying a thread, wearing some cells or adding a mark. That a stroke, a key or a button leads to the right acts and no others is only tested. So is which cells a hand, a moth or a falling piece wears or cuts, and which cells a loop encloses.
- The proofs stop short of the picture and the bar's words and figures.
- They don't say that a hole or a mark is ever darned, or that the page never hangs or panics.

Of darning:

- **Every thread starts and ends in sound cloth or a finished darn,** from when it's laid until its darn is finished. A cell is *sound* while it has 70% of its strength.
- **A darn is finished only with just the passes that were planned,** in their order. Nothing else mends the cloth.
- **A cell becomes sound only when a darn is finished with a warp and a weft crossing over it,** in any direction. Finishing a darn mends every such cell, and strengthens no other.
- **A darn keeps the weave that it began with, and the direction that was planned.** If the viewer has chosen a weave, the mender's own darns begin in it, even those that a new cloth opens with.
- **Wherever a warp meets a weft, the one that the weave names is over, and the other is under.** Every weave repeats after 24 threads, and no thread stays on one side for four crossings in a row, unless a thread that should cross it there is missing. That each weave is the pattern it's named for is only tested, against charts.
- **Every thread has some length, and no two of one darn overlap along a line,** even at their ends.
- **A pass begins exactly when it has both anchors, some length, no overlap and enough wool on its ball to finish.** That ball then loses just that length, and the others nothing. A pass that's refused changes nothing, and the needle doesn't set out on it. A fresh ball is long enough for any pass.
- **The wool used matches the length laid,** counting finished darns, the darn in hand, and darns that were spoiled or taken out. A thread's length is the straight distance between its ends, with no allowance for knots or for going over and under.
- **All the wool ever supplied is on a ball, has been used, or is an offcut.** A ball becomes an offcut only when it's too short for a pass, or to make room for a mark's color that no ball has.

Of wear:

- **A cell loses just the wear that it's given.** Nothing else weakens it but taking out a darn. A hem three cells wide never wears.
- **Wear unpicks the darn in hand exactly when a laid thread loses an anchor or a new hole opens under a tail.** Telling a tail from the weaving is only tested.
- **A tear cuts the darn in hand exactly when it's within three cells of a laid thread.** A tear also wears the cloth, so one that's farther off can still unpick it by the rule above. A cell that a thread runs through always counts as within reach, and the rest of that measuring is only tested.
- **Unpicking removes every thread of the darn in hand,** and changes neither the cloth nor the balls.
- **A finished darn keeps no strand on a hole, and wear leaves a strand alone unless its cell has worn.** A *strand* is up to four cells of a thread in the picture, and its cell is the one under its middle. Finding that cell is only tested.

Of moths and pointers:

- **What moths eat, with any piece that falls for it, never unpicks the darn in hand or takes an anchor from one of its passes,** laid or still to be laid. It doesn't thin an anchor or the cloth under a tail either, though telling a tail from the weaving is only tested. With no darn in hand, no moth is refused its bite.
- **When a pointer moves and isn't pressed, it's left with no stroke.** If it had one, that's cut short where it last was. Telling whether it's pressed is only tested, as are the other ways in which a stroke ends.
- **A press that's found to be too soon after a choice begins no stroke.** Timing it is only tested.

Of marks:

- **A mark is taken exactly when it has at least 16 cells and there are fewer than five marks.** One that's refused changes neither the marks, the darn in hand nor the wool. One that's taken lies inside the hem, keeps the weave, direction and wools that it was closed with, and counts as touching the cloth. Closing a loop or tapping changes no cell.
- **Marks are begun in the order drawn, before any repair of the mender's own.** Once a cloth has opened, it begins no repair of its own while Chalk is the tool.
- **A new mark spoils the darn in hand exactly when that's the mender's own and its planned weaving shares a cell with the mark.**
- **A mark goes only when it's rubbed out, or when its darn is finished** with every one of its cells darned and at full strength. So a spoiled darn's mark stays first. That a plan covers its mark isn't proved, but is checked each time.
- **A marked darn has the weave, the direction and the wools that were chosen for it,** except that a touched ball supplies its threads until the touch ends. When a touch ends is only tested. While that darn is in hand, a ball of either of its colors keeps that color, and the touched ball is never cleared to make room for one.
- **Rubbing out takes just the newest mark that has the tapped cell,** and unpicks the darn in hand exactly when it's that mark's. On no mark, it changes nothing.

Of taking out:

- **Taking out never strengthens a cell,** and changes neither the balls' wool nor the marks.
- **Each cell under the last darn goes back to its strength from just before that darn was finished, or keeps its present strength if that's less.** The other cells are left as they are. Any piece that's then loose falls out, which is only tested.
- **If no earlier darn has been worn since, anywhere on the cloth, their strands are all as they were before the last darn.** Once any has been worn, how they come back is only tested.
- **Taking out unpicks the darn in hand exactly when a laid thread loses an anchor or a hole reopens under a tail.** A piece that then falls out can spoil it too, as any wear can.
- **The tally gains a darn only together with its wool, and taking out removes just that darn and that wool.** Taking out counts as touching the cloth, and a second try changes nothing. The tally's share of old cloth is only tested.

### Checked at run time

A plan weaves over every cell of its mark, a basket is given seven scraps, a pass is on a line of the grid, and a cell has no more old fabric than it has strength. Wherever the compiler can't prove one of those, or that an index or a sum is in range, it checks it and panics if it fails.

### Only tested

- Finding holes, thin places and loose pieces, and grouping damage that's within six cells, against a slow flood fill. A thin place with no hole nearby is left alone.
- That nothing is left hanging. A piece that no longer joins the hem falls out at once.
- That a pass with no anchor spoils its darn at its turn and no sooner, that a darn which nothing disturbs is never spoiled, and what the bar, the tally and a touched ball do when one is. That every thread of a spoiled darn is seen to come away, and that earlier darns look as they did.
- That a tear cuts any wool that's drawn under it and none that's six cells away, and that a rub cuts none.
- Choosing a darn's direction and shape, that a plan covers its damage with passes that the bench will take, that its warps are laid before its wefts, and that every hole is mended in the end, even if the work is disturbed.
- That a marked darn's weaving goes over two cells past its mark only to get beyond damage, on every grain, and takes in the whole of a hole at its edge. That once the viewer stops, every mark is darned, and then every hole when Chalk is put down.
- That drawing with the chalk wears and cuts nothing, that no moth comes meanwhile, which ball a fresh color replaces, and that the mender's own darns still cross pale with deep.
- That the moths bring a cloth below 10% of the original within twenty minutes, at each pace, with no darn spoiled. That a large darn is finished within 30 seconds while they're about, that they feed beside it and under its weaving, and that one which is refused flies away.
- That strands reach their thread's anchors, that the right one is on top at a crossing, in the largest darn too, that a sound cell has cloth or wool to see, and that the cloth changes only where it's drawn again.
- That a stroke follows just the pointer that began it, that a pinch wears nothing, that a line which is cut short makes no mark, that the keys do what a mouse does, and that the ball that's touched is the one that's used.
- That a stroke whose release is lost does no more, with each tool. A test's mouse can't really lose one, so the tests send the events that follow. The browser's question was tried by hand in Chromium, and its menu hasn't been.
- That the letters do their jobs in each closed list and not in Chalk's open ones, that the keyboard can make every choice, and that a press just after a choice does nothing. A test can't open the browser's own list of weaves, so that was tried by hand in Chromium.
- Taking out, among any strokes and marks, against a slow ledger of the finished darns. That the darn's threads are seen to come away, what the bar says, and that nothing is taken out while the GPU is away.
- What the page says while the GPU is away or when a loop is dropped, and when leaving asks.
- That every control is on the screen at widths from 320 pixels up, with the chosen slant and wools, and that a phone's bar is no taller for it. At 390 by 780, 780 by 390 and 1100 by 700, that no button or hint lies on the cloth, and that it stays put as the tool changes or "Take out" is disabled.
- The other controls, and the picture. Tests look on a software GPU for the cloth, its holes, the colors of a darn's crossings, bare warps, the mender's chalk and the viewer's, the needle, the balls, moths and lint. It hasn't been timed on a real GPU.

## The code

It's all in site/src.

- rules/ has the cloth, the wool and the darns, in whole numbers. Start with bench.stet, through which every change to them goes.
- mending/ finds damage and the cells inside a loop, keeps the marks, plans a darn and paces the work. It only proposes, and the bench decides.
- world.stet joins those to the hand and the moths, and app.stet is the page. touches.stet turns its pointers into strokes, and ring.stet is the keyboard's pointer.
- scene/ draws it. There are no images: each thread is cut out by a shader.

The page uses Stet's look, icons, dialog, menus, tooltips, shortcuts and gestures, the router's question before leaving, and extra/zoomable's rules and buttons. It leaves the `Zoomable` view, in which a drag pans, since here a drag has to rub. The weave is chosen in a plain `<select>` and not widgets/menus, since its options are only words. It leaves widgets/toasts, which would pile up over the bar and the cloth, and says why a loop was dropped in the bar's line for hints.
