# The Anchor in the Wheat

A stray airship is dragging its anchor through a field that two farmers share. They take turns to steer it, one step at a time. Whenever a step cuts the parcel in two, the *other* farmer chooses which half stays in play, and the rest is harvested and sewn into a patchwork. Play against the computer at three strengths, play a friend at the same screen, or watch two computers.

    stet run --watch    # serves it at http://127.0.0.1:8080
    stet test           # needs Chromium, for the canvas
    stet release        # writes the site to site/dist

Click a post to steer, and a half or its card to keep it. Pointing at either shows what it would do. **Hint** dots the furrow that the search expects, and the computer says why it kept each half. A finished game can be replayed, and the current one is kept in the browser. **Rules** lists the keys.

It's written in Stet, whose pages are experimental. It has only been tried in Chromium.

## The rules

- A step goes to one of the eight nearest posts, through the parcel that's in play. It can't retrace the furrow, cross it between posts, or run along the hedge.
- A step that reaches the hedge or the furrow completes a cut. The cutter's rival keeps one half, and takes the next step.
- The other half pays each farmer for their own sheaves in it, and **the cutter is paid double**.
- A sheaf's price opens at 20, and **drops by one** after each harvest that has a sheaf in it, down to 1.
- The game ends when the half that's kept has no sheaves, or no step for the anchor. That half is then harvested too, and pays nobody double. Most coins wins.

The brief leaves the prices open, and the two in bold are this page's own. Since every sheaf pays its owner in the end, one fixed price would draw every game. Doubling makes a cut worth fighting for, and the falling price makes it matter whose sheaves go first.

Each field's south mirrors its north with the owners swapped. Steering second may help a little: in trials between equal computers, Cornflower won 46 to 58% of the games.

## How the computer and the hint choose

A farmer can *force a win* if the game ends with that farmer ahead, whatever the rival does, within the steps looked ahead and their choices. The Farmhand looks 2 steps ahead, the Neighbor 5, the Old hand 11 and the hint 8. For steps and choices alike, they prefer:

1. A move after which the mover can force a win.
2. A move after which neither farmer can, which includes a draw.
3. A move after which the rival can, and of those the one that puts the loss off for the most steps.

Among moves that are still level, the best expected lead decides, from harvest and play left together. So a larger win is preferred to a quicker one. That lead, in coins, is what the play comes to if both farmers put winning before coins. The hint's dots show that play, in which a farmer who is bound to lose keeps the loss small, though the computer would put it off.

A hint of the first or third kind says who can force a win. When this order sets two halves apart, the reason says so, even if the lead would have picked the same one.

## What's proved

These hold for every game, whatever the page's handlers do. The claims are in site/src/rules.

- The furrow is one unbroken line of single steps, and never retraces itself or crosses itself between posts.
- A parcel splits only when the furrow runs along every border between its halves, and neither is empty. After a step that offers no choice, the parcel is still in one piece. Both rest on the list of which bits of land border each other, which is only tested.
- Each step passes the turn. A choice harvests the other half at the current price, with the chooser's rival as its cutter, and either leaves the chosen half in play or ends the game.
- Every sheaf is either standing or in exactly one harvest, and none is standing when the game ends. A harvest is never changed afterward.
- A harvest pays each farmer its price for each of their own sheaves, twice that if they cut it, and nothing for the rival's.

These hold for the search that the computer and the hint share, in every position and however far it looks. The claims are in site/src/search, and rest on its faster copy of the rules, which is only tested.

- It picks a legal move whenever there is one, and never gives up a win that it can force.
- It never picks a move that lets the rival force a win, or force it sooner, while another move doesn't.
- It rates a move as a forced win, or as a forced loss, exactly when it is one.

## What's only tested

- That just the steps above are allowed, that a cut is complete exactly when it meets the hedge or the furrow, that the price falls, when a game ends, that it always does, the farmers' totals, and who has won.
- That the fields are mirrored, with 16 sheaves for each farmer.
- The rest of the search: its figures, that the best lead settles level moves, and that the dots after a step come to the hint's figure. Its copy of the rules is compared with the real ones move by move through random games. Its ratings are compared with plain minimax on the real rules up to three steps deep, and the move that it picks up to four. Its moves go through the real rules like anyone's.
- The page: that it plays or hints the move that the search picked, what it says about that, its figures, the colors at chosen points of the canvas, the keys, undo, replay, saving, two tabs at once and small screens. How it looks was checked by eye.

## The code

| In site/src | What's there |
|-|-|
| rules/ | The grid, the furrow, parcels, harvests and the game, with no vars or views |
| search/ | Alpha-beta search on bitboards, which runs as Wasm in a worker |
| picture/ | Everything that's drawn on the canvas |
| ui/ | The saved game, the computer's turns, and the views |

The page uses Stet's look, icons, dialog, shortcuts and data table. It leaves out extra/undo, since the list of moves that's saved already gives undo and replay, and outlasts a reload. It leaves out toasts too, since the computer's reasons have to stay up for as long as someone wants to read them.
