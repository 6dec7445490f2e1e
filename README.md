# The Anchor in the Wheat

A stray airship is dragging its anchor through a field that two farmers share. They take turns to steer it, one step at a time. Whenever a step cuts the parcel in two, the *other* farmer chooses which half stays in play, and the rest is harvested and sewn into a patchwork. Play against the computer at three strengths, play a friend at the same screen, or watch two computers.

    stet run --watch    # serves it at http://127.0.0.1:8080
    stet test           # needs Chromium, for the canvas
    stet release        # writes the site to site/dist

Click a post to steer, and a half or its card to keep it. Pointing at either shows what it would do. **Hint** dots the furrow that the search expects, and the computer says why it kept each half. A finished game can be replayed, and the current one is kept in the browser. **Rules** lists the keys.

It's written in Stet, whose pages are experimental. It has only been tried in Chromium.

## The rules

- A step goes to one of the eight nearest posts, through the parcel that's in play. It can't retrace the furrow, cross it between posts, or run along the hedge.
- A step that reaches the hedge or the furrow completes a cut. The cutter's rival keeps one half, and takes the next step.
- The other half pays each farmer for their own sheaves in it, and **the cutter is paid double**.
- A sheaf's price opens at 20, and **drops by one** after each harvest that has a sheaf in it, down to 1.
- The game ends when the half that's kept has no sheaves, or no step for the anchor. That half is then harvested too, and pays nobody double. Most coins wins.

The brief leaves the prices open, and the two in bold are this page's own. Since every sheaf pays its owner in the end, one fixed price would draw every game. Doubling makes a cut worth fighting for, and the falling price makes it matter whose sheaves go first.

Each field's south mirrors its north with the owners swapped. Steering second still seems to help: in trials between equal computers, Cornflower won between half and two thirds of the games.

## What's proved

These hold for every game, whatever the page's handlers do. The claims are in site/src/rules.

- The furrow is one unbroken line of single steps, and never retraces itself or crosses itself between posts.
- A parcel splits only when the furrow runs along every border between its halves, and neither is empty. After a step that offers no choice, the parcel is still in one piece. Both rest on the list of which bits of land border each other, which is only tested.
- Each step passes the turn. A choice harvests the other half at the current price, with the chooser's rival as its cutter, and either leaves the chosen half in play or ends the game.
- Every sheaf is either standing or in exactly one harvest, and none is standing when the game ends. A harvest is never changed afterward.
- A harvest pays each farmer its price for each of their own sheaves, twice that if they cut it, and nothing for the rival's.

## What's only tested

- That just the steps above are allowed, that a cut is complete exactly when it meets the hedge or the furrow, that the price falls, when a game ends, that it always does, the farmers' totals, and who has won.
- That the fields are mirrored, with 16 sheaves for each farmer.
- The computer. It searches steps and choices in one tree, on a faster copy of the rules, and rates a half by its harvest plus the play left in the other. It takes the best total, except that it won't end the game in defeat while the other half plays on. The copy is compared with the real rules move by move through random games, and the ratings with plain minimax up to three steps deep. Its moves go through the real rules like anyone's.
- The page: its figures, the colors at chosen points of the canvas, the keys, undo, replay, saving, two tabs at once and small screens. How it looks was checked by eye.

## The code

| In site/src | What's there |
|-|-|
| rules/ | The grid, the furrow, parcels, harvests and the game, with no vars or views |
| search/ | Alpha-beta search on bitboards, which runs as Wasm in a worker |
| picture/ | Everything that's drawn on the canvas |
| ui/ | The saved game, the computer's turns, and the views |

The page uses Stet's look, icons, dialog, shortcuts and data table. It leaves out extra/undo, since the list of moves that's saved already gives undo and replay, and outlasts a reload. It leaves out toasts too, since the computer's reasons have to stay up for as long as someone wants to read them.
