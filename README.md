# The Anchor in the Wheat

This is a game for two farmers, played on a web page. A stray airship drags its anchor through their field, and they take turns to steer it. When one cuts the field in two, the other chooses which half stays in play, and the rest is harvested for coins. You can play a friend at the same screen, play the computer, or watch two computers.

## Running it

    stet run --watch    # serves it at http://127.0.0.1:8080
    stet test           # needs Chromium; add --scripts for test/, which needs Python
    stet prove          # checks what's proved, below
    stet release        # writes the site to site/dist

## How to play

Click a marked post to move the anchor there, and a half or its card to keep it. Pointing at one, or tabbing to it, first shows what it would do. The arrow keys also move the anchor, and so do the eight letters around S, from Q for north-west to C for south-east. The keys 1 and 2 keep a half. U undoes, H gives a hint, K switches the kind of game, N opens New game, and ? opens Rules.

On a first visit you are Poppy, playing Full harvest on field 1. Cornflower is played by the Farmhand, the weakest computer. Try this, and wait for its answer after each step:

1. Press **D** to steer east. The Farmhand steers north-east.
2. Press **Q** to steer north-west. The Farmhand steers north to the hedge, which cuts off a corner with one sheaf of each farmer's.
3. Press **2** to keep the large half. The corner is harvested at 20 a sheaf, so you get 20 coins, and Cornflower gets 40 for making the cut. The price drops to 19.

Each sale goes in the ledger, where pointing or tabbing lights up its patch. Once the game is over, you can replay it.

## The rules

### Steps and harvests

Each farmer has 16 sheaves, and a field's south mirrors its north with the owners swapped. Poppy steers first, from the middle of the west hedge.

- A step goes to one of the eight nearest posts, through the parcel that's in play. It can't retrace the furrow, cross it between posts, or run along the hedge.
- A step that reaches the hedge or the furrow completes a cut. The cutter's rival keeps one half, and takes the next step.
- The other half pays each farmer for their own sheaves in it, and the cutter is paid double.
- A sheaf's price opens at 20, and drops by one after each harvest that has a sheaf in it, down to 1.
- The game ends when the kept half has no sheaves, or the anchor has neither a step nor a lift. That half is then harvested too, and pays nobody double. The farmer with more coins wins.

SPEC.md leaves the prices open. The doubling and the falling price are there because one fixed price would draw every game.

### The two kinds of game

The anchor is *stuck* when the kept half has a sheaf but no step. That ends a **Sudden stop** game. In **Full harvest**, the cutter must lift the anchor, over anything, to one of the eight nearest posts. The post has to be on the hedge or the furrow, with a step from it through the kept half. The chooser steers on from there, and all the earlier furrow still counts. A lift is a move but not a step, and changes no furrow, coins or price.

The kind's name, beside the field's number, switches the game to the other kind without asking.

- The cards, the hint and the computer follow a switch at once. A hint or a computer's reason only shows in the kind that it was worked out for.
- A switch isn't a move, so Undo and the replay pass over it. A finished game stays finished.
- A game can't become Sudden stop once a lift is made or due. It can't become Full harvest once it has ended where Full harvest would have lifted the anchor.
- A refusal is announced under the switch, and scrolled into view. It advises Undo where a person plays, and New game between two computers. Its words stay until a move, an undo, a new game or a reload, and a move by the computer or in another tab counts.

### The computer and the hint

The Farmhand looks 2 steps ahead, the Neighbor 5, the Old hand 11 and the hint 8. Choices and lifts use none of those steps. A farmer can *force a win* if the game ends in their favor within them, whatever the rival does. All four prefer moves in this order:

1. The mover can force a win.
2. Neither farmer can, which includes a draw.
3. The rival can. Here they put the loss off for the most steps.

Among moves that are still level, the best expected lead decides, from the harvest and the play left together.

A hint says who can force a win, if anyone can, and for a lift it also rates the next best post. It dots and numbers the steps behind its figure, and shows a lift as an arc. In that play a losing farmer keeps the loss small, though the computer would put it off. The computer says why it kept a half, and what ruled out the other, until the next choice or a reload.

### Undo, saves and keys

- Undo goes back to just before a person's last move.
- The game and its kind are saved in the browser, and a second tab follows them. A save that can't be read gives a first visit's game.
- A save from before there were kinds opens as Sudden stop. An old Sudden stop save with a lift, made or due, opens as Full harvest with all its moves, so it plays on if a lift can free the anchor.
- New game opens on the current kind. While a game has a move and isn't over, it warns that the game will be lost, and puts the focus on Cancel.
- A held key counts once. A letter of another alphabet, such as Russian, counts as the key in its place on a US keyboard.

### What must always hold

- The furrow never retraces itself, a parcel splits only when a cut is complete, and every sheaf is harvested exactly once.
- A Sudden stop game never has a lift, made or due, and its furrow is one unbroken line, whatever was switched, undone or reloaded.
- A Full harvest game always ends, and never while a sheaf stands in a parcel that a step from any post could go through. So its last parcel has one sheaf at most.
- A switch changes nothing but the kind, and a reload after one shows the same game.
- A refused switch changes nothing in the game or its save, and always says why.

### Limits

- There's no redo, and only one game is saved.
- Latin letters and punctuation go by what they type. So the keys are scattered on a French keyboard, and a Greek keyboard has no key for north-west.
- The arrow keys steer even while the ledger has the focus or the window could scroll.
- The computer can miss a win that's further off than it looks, and a switch can take away one that a hint has announced.
- Steering second may help a little. In Sudden stop trials between equal computers, Cornflower won 46 to 58% of the games.
- Stet's pages are experimental. This one has only been tried in Chromium, and with no screen reader.

## What's proved

The proofs cover the rules and the search, for every game. None rules out a panic, which is an error that stops the code before it answers.

- Just the steps, choices and lifts described above are allowed, and any other move changes nothing. The turns, prices, payments, ending and winner are as described, and so is every field's crop. A game that isn't over always has a move, and no game goes on for ever.
- The first three rules under "What must always hold" are proved in full. The furrow runs along every edge between a cut's halves, each half is one piece, and a harvest is never changed afterward.
- A switch is refused in just the two cases above. Otherwise the game keeps its field, players and moves, and plays back to the same position after each move.
- A game's moves are played back on its own field, as far as the first that the rules refuse. Undo goes back as described, and keeps the kind.
- The forecast behind a half's card is what keeping that half really brings.
- The search uses a faster copy of the rules, which allows the same moves with the same results. It always ends, rates every legal move, and picks one in the order above.
- The search calls a move a forced win or loss exactly when it is one. Its harvest and play left come to the lead that best play by both farmers reaches, counting each sheaf that's still standing at that moment's price.
- Drawing a harvest asks for a button at each of its sheaves, with that sheaf's owner and what it sold for.

## What's only tested

- The page is only tested. That covers its words and figures, its keys and buttons, whose turn is a person's, the replay, the switch and its refusals, two tabs at once, and the example above. It also covers windows from 320 to 1920 pixels wide, and that the field and both cards fit at 390 by 800.
- Writing and reading a save is only tested, including which kind an old one opens as.
- Tests check how far each computer and the hint look, that the page uses the move that was picked, and that a hint's dots come to its figure. They also compare the built search with plain minimax. Its speed was only measured by hand.
- Tests check that left, right and the compass points are the right way round, and read the canvas's colors at chosen points. How it all looks was checked by eye.
- The scripts in test/ open the built page. They read the numbers on the canvas and the farmers' tokens in high contrast, imitate five other keyboards, and check that the picture comes back after the browser has wiped it.

## The code

| In site/src | What's there |
|-|-|
| rules/game | A game's state, and the moves that change it |
| rules/movement, transition | Where the anchor may go, and what each move has to do |
| rules/switch, theorems | When a switch is allowed, and what holds for every game |
| rules/record, save | A game as its list of moves, and how that's saved, now and in the past |
| the rest of rules/ | The grid, the furrow, parcels, sowing, harvests and a choice's outcomes |
| search/ | Alpha-beta search on bitboards, which runs as Wasm in a worker |
| picture/ | Everything that's drawn on the canvas |
| app.stet, ui/ | The game that's on the page, the computer's turns, and the views |

The lemmas are in rules/proofs and search/proofs. They can be skipped, since the claims and the terms that they use stand beside the code. The tests share their games in rules/samples.tests and their page helpers in helpers.tests. The scripts share test/built_page.py and test/built_page.js.

The page uses Stet's look, icons, dialog, shortcuts, tooltips and data table. It leaves out extra/undo, since the saved moves already give undo and replay, and outlast a reload. It leaves out toasts too, since reasons and refusals have to stay up until the game moves on, and on a phone a toast would cover the cards.
