# Darning in Bright Wool

An old cloth lies on a table, beside seven scraps of wool. Wear holes in it, and a needle comes to darn them. It groups the close ones, chalks round them, picks a direction, lays a warp across and weaves a weft through it, thread by thread. Later darns anchor in earlier ones. If you only watch, moths keep the needle busy, and in a quarter of an hour or so the old cloth is nearly lost under a patchwork.

- **Rub** (R) by dragging to and fro, or by holding still. The cloth goes thin before it breaks, and darns wear out too.
- **Tear** (T) rips a line, and the darn follows a winding one. Tear a ring, and the middle falls out.
- **Touch a ball** to use its wool for the rest of the warp or the weft. Touch several in turn for stripes of your own.
- Choose one of seven **weaves**, change the **pace**, send the **moths** away (M), or start a **new cloth** (N) of another fabric.
- **Zoom** with the wheel, a pinch or the buttons. When the cloth has the focus, +, -, 0 and the arrows work too.

It needs a browser that has WebGPU. Nothing is saved, so a reload starts again.

    stet run      # serves it at http://127.0.0.1:8080
    stet prove    # proves the rules
    stet test     # runs the tests, some of them in Chromium

## The rules

The cloth is a grid of cells, each one thread wide. A cell is *sound* while it has 70% of its strength. These are **proved**, in site/src/rules:

- **Every thread starts and ends in sound cloth or a finished darn,** from when it's laid until its darn is finished. If an anchor is worn away meanwhile, that thread comes out, and only such threads do. After that the darn is cloth like any other, and can be torn.
- **A cell becomes sound only when a darn is finished with both a warp and a weft over it.** Wear never strengthens a cell. Working out which crossing lies over a cell is only tested.
- **Wherever a warp meets a weft, the one that the weave names is over, and the other is under.** In every weave, a thread changes sides within any four neighboring crossings. That each weave is the pattern it's named for is only tested, against charts.
- **A pass begins exactly when it has both anchors and its scrap has enough wool to finish it.** The scrap then loses just that length. A pass that's refused changes nothing.
- **The wool used matches the length laid,** counting finished darns, the darn in hand and threads that came out. A thread's length is the true distance between its ends, on the bias too, with no allowance for knots or for going over and under. All the wool ever supplied is in a scrap, has been used, or is an offcut.

These are **only tested**:

- That the line between sound and thin is at 70%, and that the hem never wears.
- Finding holes, thin places and loose pieces, and grouping damage that's within six cells. A thin place with no hole nearby is left alone.
- Choosing a darn's direction and shape, and that every hole is mended in the end, even if the work is disturbed.
- That the moths bring a cloth below 10% of the original within twenty minutes.
- The controls, and the picture. Tests look on a software GPU for the cloth, its holes, the colors of a darn's crossings, bare warps, chalk, the needle, the balls, moths and lint. It hasn't been timed on a real GPU.

## The code

It's all in site/src.

- rules/ has the cloth, the wool and the darns, in whole numbers. Start with bench.stet, through which every change to them goes.
- mending/ finds damage, plans a darn and paces the work. It only proposes, and the bench decides.
- world.stet joins those to the hand and the moths, and app.stet is the page.
- scene/ draws it. There are no images: each thread is cut out by a shader.

The page uses Stet's look, icons, dialog, tooltips, shortcuts and gestures, and extra/zoomable's rules and buttons. It leaves the `Zoomable` view, in which a drag pans, since here a drag has to rub. The weave is chosen in a plain `<select>` and not widgets/menus, since its options are only words.
