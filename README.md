# The Anchor in the Wheat

A stray airship is dragging its anchor through a field that two farmers share. They take turns to steer it, one step at a time. Whenever a step cuts the parcel in two, the *other* farmer chooses which half stays in play, and the rest is harvested and sewn into a patchwork. In a Full harvest game, the airship lifts the anchor when it's stuck. Play against the computer at three strengths, play a friend at the same screen, or watch two computers.

    stet run --watch    # serves it at http://127.0.0.1:8080
    stet test           # needs Chromium, for the canvas; add --scripts for test/, which needs Python
    stet prove          # checks what's proved, below
    stet release        # writes the site to site/dist

Click a post to steer or lift, and a half or its card to keep it. Click the kind's name to switch the game to the other kind. Pointing at either, or tabbing to it, shows what it would do, and a sale in the ledger lights up its patch in the same way. **Hint** dots and numbers the steps that the search expects, and the computer says why it kept each half, until the next choice or a reload. A finished game can be replayed, and the current one is kept in the browser. **Rules** lists the keys. A key that's held counts once, and the arrow keys steer even while the ledger has the focus or the window scrolls. A save that can't be read gives a first visit's game. There's no redo, and a new game replaces the only saved one. So while a game has a move and isn't over, New game says that it will be lost, and opens with the focus on Cancel.

A key that types a letter of another alphabet, as on a Russian keyboard, counts as the key in that place on a US keyboard, for every shortcut. One limit: a Latin letter still goes by the letter, so the keys are scattered on a French keyboard. A key that types punctuation goes by that too, so a Greek keyboard has no key for north-west.

It's written in Stet, whose pages are experimental. It has only been tried in Chromium.

## The rules

- A step goes to one of the eight nearest posts, through the parcel that's in play. It can't retrace the furrow, cross it between posts, or run along the hedge.
- A step that reaches the hedge or the furrow completes a cut. The cutter's rival keeps one half, and takes the next step.
- The other half pays each farmer for their own sheaves in it, and **the cutter is paid double**.
- A sheaf's price opens at 20, and **drops by one** after each harvest that has a sheaf in it, down to 1.
- The game ends when the half that's kept has no sheaves, or the anchor has neither a step nor a lift. That half is then harvested too, and pays nobody double. Most coins wins.

The brief leaves the prices open, and the two in bold are this page's own. Since every sheaf pays its owner in the end, one fixed price would draw every game. Doubling makes a cut worth fighting for, and the falling price makes it matter whose sheaves go first.

Each field's south mirrors its north with the owners swapped. Steering second may help a little: in Sudden stop trials between equal computers, Cornflower won 46 to 58% of the games.

### Two kinds of game, and the lift

In **Full harvest** a choice may bring a lift, and in **Sudden stop** it never does. The kind is saved with the game, and New game opens on the current one. A first visit gets Full harvest, and a game that was saved before there were kinds opens as Sudden stop.

- When the half that's kept has a sheaf but no step, the other half is harvested as usual. Then the *cutter* must lift the anchor to one of the eight nearest posts. That post has to be on the hedge or the furrow, with a step from it through the kept half. The anchor may pass over anything.
- The chooser then steers from there. All the furrow dug so far still counts, for retracing, crossing and completing a cut.
- A lift isn't a step. It digs nothing, cuts nothing, and changes no coins or price. There's no limit on lifts, and no lift at any other time.
- A lift is a move of its own for undo, saving, the replay and a second tab.

### Switching the kind

The kind's name, beside the field's number, switches the current game to the other kind, and so does K. It asks for no confirmation.

- Play goes on from the same position, with the same players and the same farmer to move. Each earlier move stays as it was played.
- The cards, the hint and the computer go by the new kind at once. A hint or a computer's reason is only shown in the kind that it was worked out for.
- The new kind is saved, a second tab follows it, and New game opens on it.
- A switch isn't a move. Undo leaves the kind as it is, even when it goes back to before the switch, and the replay has no stop for it.
- A switch to Sudden stop is refused in any game that has a lift, made or due, even a finished one. Undoing the choice that brought the first lift allows it again.
- A switch to Full harvest is refused once Sudden stop has ended the game where Full harvest would have lifted the anchor.
- Any other finished game can be switched, and stays finished.
- After a refused switch, by click, tap or K, words under the switch say why, and what would work: Undo where a person plays, and New game between two computers. They're announced, and scrolled into view. They stay until the next move, undo or new game, including the computer's or another tab's, or until a reload.

One limit: a game that was saved as Sudden stop with a lift, made or due, opens as Full harvest with all its moves. If a stuck anchor had ended it, a lift is now due instead, so its last parcel is back in play.

### What must always hold

- A Sudden stop game never has a lift, made or due, and its furrow is one unbroken line, whatever was switched, undone or reloaded.
- A Full harvest game always ends, and never while a sheaf stands in a parcel that a step from any post could still go through. So its last parcel has one sheaf at most.
- With lifts or without, the furrow never retraces itself, a parcel splits only when a cut is complete, and every sheaf is harvested exactly once.
- A switch never changes the furrow, the patches, the coins or the price, and a reload after one shows the same game.
- A refused switch changes nothing in the game or its save, and always says why.
- A game that's never switched plays and pays as it did before there was a switch.

## How the computer and the hint choose

A farmer can *force a win* if the game ends with that farmer ahead, whatever the rival does, within the steps looked ahead and their choices and lifts. The Farmhand looks 2 steps ahead, the Neighbor 5, the Old hand 11 and the hint 8. A lift uses none of those steps, and the cutter picks its post. For steps, choices and lifts alike, they prefer:

1. A move after which the mover can force a win.
2. A move after which neither farmer can, which includes a draw.
3. A move after which the rival can, and of those the one that puts the loss off for the most steps.

Among moves that are still level, the best expected lead decides, from harvest and play left together. So a larger win is preferred to a quicker one. That lead, in coins, is what the play comes to if both farmers put winning before coins. The hint's dots show that play, in which a farmer who is bound to lose keeps the loss small, though the computer would put it off. Its steps are numbered, in the color of the farmer who takes each, and a lift is an arc with no number.

A hint of the first or third kind says who can force a win. When this order sets two halves apart, the reason says so, even if the lead would have picked the same one. A hint for a lift also names the next best post, and gives its figure.

## What's proved

The proofs are about the rules and the search. The page that passes them each move, saves the game and shows their answers is only tested. No proof rules out a panic, which is an error that stops the code before it answers.

These hold for every game. The claims are in site/src/rules.

- Just the moves under "The rules" are allowed, and any other changes nothing. A game that isn't over always has a move, and no game goes on for ever.
- The furrow is made of single steps. The first is from the west hedge, and each later one from the hedge or the furrow. It never retraces itself or crosses itself between posts. A Sudden stop game never has a lift, made or due, and its furrow is one unbroken line, whatever was switched, undone or reloaded.
- A step splits the parcel exactly when it reaches the hedge or the furrow. The furrow then runs along every edge that the halves share, and each half is one piece that isn't empty. After any other step, the parcel is still in one piece.
- Poppy steers first, and each step passes the turn. A choice harvests the other half, with the chooser's rival as its cutter.
- The game ends exactly when the half that's kept has no sheaves, or has neither a step nor a lift, and that half then pays nobody double. Otherwise it stays in play.
- A lift comes exactly when a Full harvest game's kept half has a sheaf, no step and a post to lift to. The cutter makes it, and the chooser then has a step. It changes no furrow, land, coins or price.
- A Full harvest game never ends with a sheaf in a last parcel that a step from any post could go through, and that parcel has one sheaf at most. That holds for one that was switched after it ended, too.
- A switch changes the kind and nothing else. The field, players and moves are the same, and playing those moves back gives the same position after each. A switch is refused exactly when a Full harvest game has had a choice that brought a lift, or Sudden stop has ended a game where Full harvest would have lifted the anchor.
- Every sheaf is either standing or in exactly one harvest, and none is standing when the game ends. A harvest is never changed afterward.
- Each harvest, including the last parcel, sells at 20 less one for each earlier harvest that had a sheaf, and never under 1. It pays each farmer that price for each of their own sheaves, twice that if they cut it, and nothing for the rival's.
- A farmer's total is the sum of those payments. The farmer with more coins leads, or has won, and equal totals are a draw.
- Every field has 16 sheaves for each farmer, no two in a square, and its south mirrors its north with the owners swapped.
- A saved game is played back on its own field, and only stops early at a move that the rules refuse. Which kind an old save opens as is only tested.
- Undo goes back to just before a person's last move, and keeps the current kind. Telling a person's turn from the computer's is only tested.
- The forecast for a half's card is what keeping that half really brings: the other half's sale, the sheaves that stay, and the position that follows.

These hold in every position for the search that the computer and the hint share. Here a forced win or loss is one within the steps that it looks ahead, and supposes that nobody switches the kind. So the computer can miss a win that's further off, and a switch can take away one that a hint has announced. The claims are in site/src/search.

- It plays on a faster copy of the rules. That copy starts from the real game, allows the same moves, and after each has the same land, furrow, anchor, turn, price, lead and ending.
- It never runs for ever.
- It rates every legal move, picks one whenever there is one, and never gives up a win that it can force.
- It never picks a move that lets the rival force a win, or force it sooner, while another move doesn't.
- It rates a move as a forced win, or as a forced loss, exactly when it is one.
- Its figures are right. A choice's harvest is what the other half adds to the chooser's lead. With the play left, that comes to the lead that best play by both farmers reaches, when they put winning first. Where the look-ahead stops, each standing sheaf counts at that moment's price.
- Of the moves that are level on winning and losing, it picks one with the best harvest and play left together.

One thing is proved of the picture: drawing a harvest's buttons asks for one at each of its sheaves, with that sheaf's owner and what it sold for.

## What's only tested

- How far each strength and the hint look. Each is tried in the page, on a position where no other depth from 1 to 12 gives the same answer.
- That the hint's dots can be played, and come to its figure and its verdict. How long the search takes was only measured by hand.
- That left, right and the compass points are the right way round.
- The search as it's built. It's compared with plain minimax on the real rules, up to four steps deep in random games of both kinds, and at 5, 8 and 11 steps in three small Sudden stop endings. Its moves go through the real rules like anyone's.
- The page: that it plays or hints the move that the search picked, what it says about that, its figures, the colors at chosen points of the canvas, the keys, undo, replay, saving, New game's warning, which kind a first visit and an old save get, two tabs at once, and windows from 320 to 1920 pixels wide. At 390 by 800, the field and both cards fit without scrolling.
- The switch on the page: its button, tooltip and key, that the cards, the hint and the computer follow it at once, and that a hint or a reason for the other kind goes. That a refusal leaves the save alone, says why in a live region that's in view, and gives advice that works. No screen reader was tried.
- That an old save opens with all its moves, and only changes its kind if it's Sudden stop with a lift. That's tried in random games that were switched at any move.
- That the anchor swings through the air in a lift, with no furrow drawn under it, and that pointing at a lift shows the rival's steps.
- That each farmer's token shows in high contrast, light and dark, round for Poppy and square for Cornflower. test/high-contrast.py reads every token's shape and colors, with Chromium's own forced colors.
- The shortcuts on Russian, Greek, Thai, French and Turkish keyboards, whose key events test/keyboard-layouts.py imitates.
- That the picture comes back after the browser has wiped its canvases, which test/wiped-canvas.py does at each move of one game.
- The numbers that reach the canvas. test/painted-numbers.py plays one game in the built page, and reads the text, place and color of each button, half and barn's takings, and then of a hint's numbers. How it all looks was checked by eye.

## The code

| In site/src | What's there |
|-|-|
| rules/ | The grid, the furrow, parcels, harvests and the game, with no vars or views |
| search/ | Alpha-beta search on bitboards, which runs as Wasm in a worker |
| picture/ | Everything that's drawn on the canvas |
| ui/ | The saved game, the computer's turns, and the views |

The lemmas are in rules/proofs and search/proofs. They can be skipped, since the claims that they prove stand beside the code.

The page uses Stet's look, icons, dialog, shortcuts, tooltips and data table. It leaves out extra/undo, since the list of moves that's saved already gives undo and replay, and outlasts a reload. It leaves out toasts too, since the computer's reasons and a refusal's words have to stay up until the game moves on, and on a phone a toast would cover the cards.
