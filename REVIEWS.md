# Reviews

## 2027-01-09, of f04a2e2

**No bug found.** All of this was tried on the built page, in Chromium.

- **The rules.** 45 random games on 8 fields were played across two tabs, by keys and by clicks on a half, with some 2,400 moves, 570 switches, 400 undos and 100 reloads. After each, the turn, coins, price, cards and saved moves matched a model that was written for this review. So did the coins in the replays, and the ledger's totals in 8 long games.
- **The search.** 414 hints in small parcels, for steps, choices and lifts in both kinds, matched that model's plain minimax at 8 steps, in their move, figure and verdict. In three games between Old hands, no move took over 1.6 seconds. The computer still moves when its worker or its Wasm can't be loaded.
- **The switch.** It was tried around a lift, in a replay, with a hint or a reason showing, 15 times while the Old hand was thinking, and 150 times while two tabs played for two computers. None was lost. The cards fit at 390 by 800, with five pairings of players.
- **Doing something twice.** A double click or a double tap on a cut doesn't make the rival's choice, and a held Enter counts once. Odd field numbers, keys behind a dialog, and damaged or tampered saves brought no panic.

### For the owner to decide

README.md names the gap behind each of the first three.

1. **A refused switch can be a dead end.** Watch two Farmhands play Sudden stop on field 1. Poppy wins, 294 to 293, with 29 sheaves in the last parcel, and the switch is off. README.md and Rules say to undo the ending, but Undo is always off between two computers, so only New game is left.
2. **A touch screen doesn't say why the switch is off.** In Sudden stop on field 1, between two people, go north-east and north-west, and keep half 1. The reason is only in a tooltip, and neither a tap nor a long press showed it, with touch emulated at 390 by 800. Rules does explain it.
3. **N and then Enter throws away the game in play.** The dialog doesn't say that it will, and Undo can't bring the game back.
4. **A save that can't be read is replaced without a word.** With its text cut short, the page opens a first visit's game. The next save copies the old text to `anchor-in-the-wheat.unread`, where a player wouldn't find it. This was only seen with a save that was damaged by hand.
