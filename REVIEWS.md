# Reviews

## 2027-01-09, of f04a2e2

**No bug found.** All of this was tried on the built page, in Chromium.

- **The rules.** 45 random games on 8 fields were played across two tabs, by keys and by clicks on a half, with some 2,400 moves, 570 switches, 400 undos and 100 reloads. After each, the turn, coins, price, cards and saved moves matched a model that was written for this review. So did the coins in the replays, and the ledger's totals in 8 long games.
- **The search.** 414 hints in small parcels, for steps, choices and lifts in both kinds, matched that model's plain minimax at 8 steps, in their move, figure and verdict. In three games between Old hands, no move took over 1.6 seconds. The computer still moves when its worker or its Wasm can't be loaded.
- **The switch.** It was tried around a lift, in a replay, with a hint or a reason showing, 15 times while the Old hand was thinking, and 150 times while two tabs played for two computers. None was lost. The cards fit at 390 by 800, with five pairings of players.
- **Doing something twice.** A double click or a double tap on a cut doesn't make the rival's choice, and a held Enter counts once. Odd field numbers, keys behind a dialog, and damaged or tampered saves brought no panic.

### For the owner to decide

README.md names the gap behind each of the first three.

1. **A refused switch can be a dead end.** Watch two Farmhands play Sudden stop on field 1. Poppy wins, 294 to 293, with 29 sheaves in the last parcel, and the switch is off. README.md and Rules say to undo the ending, but Undo is always off between two computers, so only New game is left.
2. **A touch screen doesn't say why the switch is off.** In Sudden stop on field 1, between two people, go north-east and north-west, and keep half 1. The reason is only in a tooltip, and neither a tap nor a long press showed it, with touch emulated at 390 by 800. Rules does explain it.
3. **N and then Enter throws away the game in play.** The dialog doesn't say that it will, and Undo can't bring the game back.
4. **A save that can't be read is replaced without a word.** With its text cut short, the page opens a first visit's game. The next save copies the old text to `anchor-in-the-wheat.unread`, where a player wouldn't find it. This was only seen with a save that was damaged by hand.

## 2027-01-09, of 0e63c0f

**No bug found.** This review looked where the one above didn't, on the released page, in Chromium.

- **A very long game.** One of 177 moves, with 71 patches, 7 lifts and the price down to 1, matched a new model in its coins and price after every move. So did its ledger, by Tab and at 40 stops of the replay, in four windows. A draw was announced rightly, on its card and at the end.
- **The computer's reasons.** 180 choices by the Farmhand and the Neighbor matched plain minimax, in the half, the figures and why the other half was ruled out. In 45 openings with a wide parcel, the Old hand moved within about a second. Four unswitched games between computers went move for move as in the build from before the switch, bc2a6fa.
- **Saving.** With storage full or blocked, play goes on and the page says that it couldn't save. Once there's room, the next move saves it all. A frozen tab, and one that's reached by Back, catch up with the other tab.
- **Windows and input.** In 70 windows from 320 by 360 to 2560 by 1440, at a choice, a lift and an ending, nothing overlapped and no button was covered. 40 clicks and taps in or beside the smaller half kept the right one, on scrolled and dense screens. A double click on a half, a card or a dialog's button doesn't press what comes up under it. Play by Tab alone, dark mode, and serving from a subfolder all work.

### For the owner to decide

README.md names the gap behind the first.

1. **Scrolling with the arrow keys makes moves.** At 1280 by 600 the page has to scroll. Between two people on field 1, go east and press Down three times. The page stays put, and the anchor takes three steps south, for both farmers in turn. A fourth press does scroll, since there's then no step south. Undo takes the steps back.
2. **In high contrast, the cards don't say whose figure is whose.** With forced colors emulated, the farmers' colors and tokens both go, so a card reads just "+240 +144". The tokens go from the scores too, and nothing else says who owns the round sheaves and who the square ones.
3. **A tab that's still running the build from before the switch can show a false ending.** In Full harvest on field 1, go north-east, north and south-west, keep half 2, lift east and go east. Open today's build in a second tab, and switch there. The old tab says "Poppy wins, 325 to 305", though the game goes on, and doesn't suggest a reload. Nothing was lost, since an Undo there wasn't saved.
4. **The letter keys go by the letter, and not the place.** With a Russian layout emulated, the D key did nothing. The arrows have no diagonals, so such a player needs the pointer or Tab for those.
