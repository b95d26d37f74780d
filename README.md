# Darning in Bright Wool

This is a web page for people who enjoy visible mending. An old cloth lies on a table, beside seven balls of wool. You wear holes in it, and a needle darns them, thread by thread. If you only watch, moths keep the needle busy, and in a quarter of an hour or so the old cloth is nearly lost under a patchwork.

## Running it

You need Stet, and a browser that has WebGPU. Run these in the project's folder.

    stet run      # serves the page at http://127.0.0.1:8080
    stet prove    # proves the rules
    stet test     # runs the tests, many of them in Chromium, in about ten minutes

## A first darn

1. Click **Chalk**, in the bar under the cloth. The needle finishes the darn that it's on, and the bar says "Waiting for your chalk".
2. In the lists beside it, change "any weave" to twill. Then set **Warp**, the threads that are laid first, to poppy, and **Weft**, the threads that are woven through them, to rose.
3. Drag a loop on the cloth, about three times as wide as a ball, and let go. The bar says "Laying poppy across your mark" and then "Weaving rose in twill", and your shape fills with wool.
4. When the needle has finished, click **Take out**. The darn comes away, and the cloth is as it was.

## Words

- The cloth is a grid of *cells*, each one thread wide. A cell is *sound* while it has 70% of its strength, *thin* below that, and a *hole* when it has none. The *hem* is the three cells along each edge.
- A *darn* is one woven patch. Its *warp* is the threads that are laid across first, and its *weft* is those that are woven through them. Its *weave* says which is on top at each crossing, and its *direction* is the way that the warp runs.
- A *pass* is one trip of the needle, which lays one thread. Its *anchors* are the cells that it starts and ends in, and a *tail* is the part of it between the weaving and an anchor.
- The *mender* is whoever holds the needle. It finds the damage, plans a darn, chalks dashes round it and sews it. The *darn in hand* is the one that has been planned and isn't yet finished.
- The darn in hand is *spoiled* if it can't be finished as planned. It's then *unpicked*, which means that its threads come away.
- A *mark* is a shape that you've chalked, for the mender to darn. Any other darn is the mender's *own*.
- A *stroke* is one press on the cloth, with any drag that follows. Touching a ball *picks* it.
- The *tally*, in the bar, counts the finished darns, their wool and the share of old cloth that still shows.

## The controls

- **Rub** (R) wears the cloth as you drag to and fro, or hold still. The cloth goes thin before it breaks, and darns wear out too.
- **Tear** (T) rips a line, and the darn follows a winding one.
- **Chalk** (C) makes a mark over a hole, a thin place, an earlier darn or sound cloth. Its three lists choose the direction and the two wools, or leave them to the mender. They're grayed out with the other tools.
- **Take out** (U) removes the darn that was finished last.
- **Touch a ball** to use its wool, or several in turn for stripes of your own.
- The bar also offers seven **weaves** and three **paces**, sends the **moths** away (M), and starts a **new cloth** (N) of another fabric. A new cloth keeps all that you've chosen in the bar.
- **Zoom** with the wheel, a pinch or the buttons.
- **With a keyboard,** Tab to the cloth. The arrows move a ring, and holding Space presses there, on the cloth or on a ball, with any tool. The keys +, - and 0 zoom, and Shift with an arrow moves the view. Space opens a list, the arrows or its letters find a choice, and Enter takes it.

## The rules

Each rule is listed either as proved, for every input, or as only tested. The controls above are only tested. The proofs have three gaps in common:

- Each is about one act, such as laying a thread, wearing some cells or adding a mark. That a stroke, a key or a button leads to the right acts and no others is only tested. So is which cells a hand, a moth or a falling piece wears or cuts, and telling a tail from the weaving.
- They stop short of the picture, and of the bar's words and figures.
- They don't say that a hole or a mark is ever darned, or that the page never hangs or panics.

Four things are checked as the program runs, wherever the compiler can't prove them: a plan weaves over every cell of its mark, there are seven balls, a pass is on a line of the grid, and a cell has no more old fabric than it has strength. So is the range of each index and sum. If a check fails, the program panics.

### Darning

Proved:

- Every thread starts and ends in sound cloth or a finished darn, from when it's laid until its darn is finished.
- A darn is finished only with just the passes that were planned, in their order.
- Only finishing a darn mends the cloth. It mends every cell that has a warp and a weft crossing over it, in any direction, and strengthens no other.
- A darn keeps the weave that it began with, and the direction that was planned. If you've chosen a weave, the mender's own darns begin in it, even those that a new cloth opens with.
- Wherever a warp meets a weft, the one that the weave names is over, and the other is under. Every weave repeats after 24 threads. No thread stays on one side for four crossings in a row, unless a thread that should cross it there is missing.
- Every thread has some length, and no two of one darn overlap along a line, even at their ends.

Only tested:

- The mender finds every hole, and takes in other holes and thin places that are within six cells. It leaves a thin place that has no hole nearby.
- It chooses a direction and a shape to suit the damage. Its plan covers the damage with passes that can be laid, and has the warp before the weft.
- Its own darns cross a pale wool with a deep one, and take only the weave from your choices.
- A hole waits while a hand or a moth is at work within seven cells. Every hole is mended in the end, even if the work is disturbed.
- Each weave is the pattern that it's named for.

### Wool

Proved:

- A pass begins exactly when it has both anchors, some length, no overlap and enough wool on its ball to finish. That ball then loses just that length, and the others lose nothing. A pass that's refused changes nothing, and the needle doesn't set out on it.
- The wool used matches the length laid, counting finished darns and the darn in hand. The wool of a darn that was spoiled or taken out stays used. A thread's length is the straight distance between its ends, with no allowance for knots or for going over and under.
- All the wool ever supplied is on a ball, has been used, or is an offcut. A ball becomes an offcut only when it's too short for a pass, or to make room for a mark's color that no ball has. A fresh ball is long enough for any pass.
- While a ball is picked, each thread comes from it, even in a mark's darn, and it's never cleared to make room for a color.

Only tested:

- The ball that you touch is the one that's picked. The pick lasts for the rest of the warp or the weft, and a spoiled darn ends it just as a finished one does.
- A picked ball that's too short for the next pass is replaced. The mender then chooses again, or goes back to the mark's wool.

### Wear and spoiled darns

Proved:

- A cell loses just the wear that it's given, and nothing else weakens it but taking out a darn. The hem never wears.
- Wear spoils the darn in hand exactly when a laid thread loses an anchor, or a new hole opens under a tail, even that of a thread that's still to be laid.
- A tear cuts the darn in hand, and so spoils it, exactly when it's within three cells of a laid thread, even over a hole. A cell that a thread runs through always counts as within reach, and the rest of that measuring is only tested. A tear also wears the cloth, so one that's farther off can still spoil the darn.
- Unpicking removes every thread of the darn in hand, and changes neither the cloth nor the balls.
- A finished darn is drawn as *strands*, each of which is up to four cells of a thread. It keeps no strand whose middle is over a hole, and wear leaves a strand alone unless the cell under its middle has worn. Finding that cell is only tested.

Only tested:

- A piece that no longer joins the hem falls out at once. So if you tear a ring, its middle goes.
- Only Tear cuts. It cuts any wool that's drawn under it, and none that's six cells away. A thread counts as laid from end to end as soon as the needle sets out on it.
- A pass that has no anchor spoils its darn when its turn comes, and no sooner.
- Only something that you do can spoil a darn, whether in these ways or those under Marks and Taking out.
- A spoiled darn is unpicked at once. Each thread is seen to come away, its dashes of chalk go, and earlier darns look as they did. It adds nothing to the tally.
- The bar says "Unpicking a spoiled darn" for a second at 1×, and the damage is then planned afresh.
- A finished darn is cloth like any other, and when it's torn, what's left of its threads stays.

### Moths

Proved:

- What moths eat, with any piece that falls for it, never spoils the darn in hand. It doesn't even thin an anchor or the cloth under a tail, whether that thread is laid or still to be laid.
- With no darn in hand, no moth is refused its bite.

Only tested:

- A moth whose bite would do such harm flies away hungry. Anywhere else it feeds, even under the weaving.
- Moths bring a cloth below 10% of the original within twenty minutes, at each pace. A large darn is finished within 30 seconds while they're about.
- No moth comes while Chalk is the tool. One that's on its way turns back, and one that's feeding may finish.

### Marks

Proved:

- A mark is taken exactly when it has at least 16 cells and there are fewer than five marks, counting one in hand. One that's refused changes neither the marks, the darn in hand nor the wool.
- A mark lies inside the hem, and keeps the weave, the direction and the wools that were chosen when its loop was closed. Closing a loop or tapping changes no cell.
- Marks are begun in the order drawn, before any darn of the mender's own. While Chalk is the tool, the mender begins none of its own, apart from those that a new cloth opens with.
- A new mark spoils the darn in hand exactly when that's the mender's own and its planned weaving shares a cell with the mark. Otherwise the mark waits for it.
- A mark's darn has the mark's weave and direction, and its wools unless a ball is picked. While that darn is in hand, a ball of either of its colors keeps that color, even if it was picked and has to be replaced.
- A mark goes only when it's rubbed out, or when its one darn is finished with every cell of the mark darned and at full strength. So a spoiled darn's mark stays first in turn.
- A tap rubs out just the newest mark that has the tapped cell, and spoils the darn in hand exactly when it's that mark's. On no mark, it changes nothing.

Only tested:

- Drawing with the chalk wears nothing and cuts nothing. A press that never strays over two cells is a tap.
- Letting go closes the line with a straight one. The mark is every cell inside the hem whose middle can't be reached from outside without crossing that loop. So it has every lobe, whichever way and however often the chalk went round. A gap of about a quarter of a cell or less counts as closed.
- The page says why a loop was refused. One that's both too small and a sixth is "Too small to darn".
- A mark's threads end one step past it. Where that edge meets holes or thin cloth, the darn takes in all of that weak place, as the mender's dashes show once it's planned. Only for that does the weaving go over two cells past the mark, in any direction.
- A mark waits for a hand or a moth as a hole does, and nothing else is begun meanwhile. Until it's begun, the bar says "Looking at your mark" or "Waiting for your hand".
- Where a mark names just one wool, the mender crosses it with one of the other shade, pale or deep. What a mark leaves to the mender is chosen afresh if its darn is spoiled.
- If no ball has a mark's color when a pass needs it, a fresh one replaces a ball of the same shade. That's the shortest that this darn hasn't used, if there is one.
- Once you stop, every mark is darned, and then every hole when Chalk is put down.

### Taking out

Proved:

- Each cell under the last darn goes back to the strength that it had just before that darn was finished, or keeps its present strength if that's less. The other cells are left as they are, so none is ever strengthened.
- Taking out changes neither the balls' wool nor the marks. The darn's own mark doesn't come back.
- If no earlier darn has been worn since, anywhere on the cloth, their strands are all as they were before the last darn.
- Taking out spoils the darn in hand exactly when a laid thread loses an anchor or a hole reopens under a tail.
- The tally gains a darn only together with its wool, and taking out removes just that darn and that wool. A second try changes nothing.

Only tested:

- It works at once, with any tool, on a mark's darn, the mender's own or the one that the cloth opened with. The button is then disabled until another darn is finished, and a press that does nothing isn't kept for later.
- The darn's threads are seen to come away whole, even if it has been torn. Earlier darns show again, with any wear that they've had since, and the tally's share of old cloth follows.
- What reopens is damage like any other. A piece that hung only by the darn falls out, which can spoil the darn in hand as any wear can. Unless Chalk is the tool, the mender will darn the hole again.
- The bar says "Taking out the last darn" for a second at 1×, while the work goes on. If a darn is spoiled meanwhile, the bar's second for that one follows.

### Strokes and keys

Proved:

- When a pointer moves and isn't pressed, it's left with no stroke. If it had one, that's cut short where it last was. Telling whether it's pressed is only tested.
- A press that's found to be too soon after a choice begins no stroke.

Only tested:

- A pointer that isn't pressed never wears, cuts or marks the cloth. A stroke follows just the pointer that began it, and of a mouse's buttons only the main one makes strokes.
- A finger's stroke shows a fifth of a second late, in case it's the start of a pinch, and a pinch wears nothing. A touch that's interrupted keeps the wear that it has done, even in that first fifth.
- The page may not hear a button being let go. So the mouse's or the ring's stroke is cut short as soon as the browser opens its menu or asks about leaving, or the window loses the focus. If a release is lost in any other way, Rub or Tear goes on working where it's held until the mouse moves.
- A line of chalk is dropped if it's cut short by a pinch, an interrupted touch, a lost release, the ring's losing the focus or the loss of the GPU.
- R, T, C, U, M and N do their usual jobs while a list is closed, even if it has the focus, and leave it as it is. While it's open, letters go to it, and a click on the cloth only closes one of Chalk's lists.
- A press of the mouse, a finger or a pen is too soon if it begins within half a second after a choice from a list. It does nothing to the cloth, the marks, the balls or "Take out", however long it's held. The choice stands, and keys and pinches work at once.
- The list of weaves is the browser's own, so the page can't always tell that the same weave has been chosen again. Chromium on a desktop tells it. Where a browser doesn't, a press just after that works as usual.

### The page

Proved:

- Making a mark and taking out a darn both count as working on the cloth, and a loop that's refused doesn't.

Only tested:

- Nothing is saved, so a reload starts again. Once you've worked on this cloth, the browser asks before you leave. Rubbing, tearing and picking a ball count too. Zooming, the rest of the bar, a line that's cut short and a press on the bare table don't, and a new cloth starts with no work on it.
- A new cloth is cut to suit the window, and keeps its shape if that changes. The five fabrics come in turn.
- If the browser takes the GPU away for a while, the page says that it's waiting, takes no strokes and disables "Take out" and its key. The work then resumes where it stopped.
- Every control is on the screen at widths from 320 pixels up, with the chosen direction and wools, and a phone's bar is no taller for them. At 390 by 780, 780 by 390 and 1100 by 700, no button or hint lies on the cloth, and it stays put as the tool changes or "Take out" is disabled.
- Strands reach their thread's anchors, and the right one is on top at each crossing, in the largest darn too. A sound cell has cloth or wool to see, and the cloth changes only where it's drawn again.
- The picture shows the cloth, its holes, the colors of a darn's crossings, bare warps, the mender's chalk and yours, the needle, the balls, moths and lint.

### How it's tested

The tests compare the finding of damage with a slow flood fill, the weaves with charts, and taking out with a slow ledger of the finished darns. They draw on a software GPU, and the page hasn't been timed on a real one. A test's mouse can't really lose a release, so they send the events that follow one. The browser's question about leaving in mid-stroke, and its open list of weaves, have been tried by hand in Chromium. Its right-click menu hasn't been.

## The code

It's all in site/src, where each claim stands beside the code that it's about.

- rules/ has the cloth, the wool and the darns, in whole numbers. Start with bench.stet, through which every change to them goes. The code calls a darn's direction its *grain*, a cell's position a *spot*, and the wool on a ball a *scrap*.
- mending/ finds damage and the cells inside a loop, keeps the marks, plans a darn and paces the work. It only proposes, and the bench decides.
- world.stet joins those to the hand and the moths, and `World.step` gives the order of a frame. Its parts are in world/, one to each subject. patchwork.stet keeps the finished darns' strands.
- app.stet is the page, and toolbar.stet is its bar. report.stet has the bar's words, and messages.stet has the two that show for a second.
- controls/ hears the viewer. pointers.stet queues what the pointers do, touches.stet turns that into strokes, and ring.stet is the keyboard's pointer. actions.stet has the buttons' shortcuts, and stray.stet the half second after a choice.
- scene/ draws it all. There are no images, since each thread is cut out by a shader.

A file's tests are beside it, and the page's are in page/, by subject. Their shared helpers are in world.tests for the world, viewer.tests for the page, and helpers.tests for any module. A spec function or a slow model stays apart from the code that it checks, however alike they look, so that one slip can't change both.

The page uses Stet's look, icons, dialog, menus, tooltips, shortcuts and gestures, the router's question before leaving, and extra/zoomable's rules and buttons. It leaves the `Zoomable` view, in which a drag pans, since here a drag has to rub. The weave is chosen in a plain `<select>` and not widgets/menus, since its options are only words. It leaves widgets/toasts, which would pile up over the bar and the cloth, and says why a loop was refused in the bar's line for hints.
