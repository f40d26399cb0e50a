# Reviews

## 2027-01-09, at 669d97a

I found no bug, apart from the gaps that are listed below for the owner.

### What I tried

All of it was on the released site, in Chromium.

- **Moving a line:** double clicks and taps at several speeds, a held Enter, Undo by keyboard and after a trip, half-typed boxes, a list of 30, the ticket's cases 1 and 6, and screens from 320 pixels wide.
- **Sharing out:** 2,000 random tills in the four currencies, many with little or no change. The pieces added up, and a separate search agreed on every envelope, and on the 679 nearest drawers that it checked. None took over 0.2 seconds to open.
- **Changing earlier work:** some 470 random counts, additions, moves, undos, trips, new dates, reloads and restores, with every list compared with a model after each. Each backup that I restored was accepted, and empty or cut-off files were refused.
- **Text:** 44 odd amounts and counts, and formulas, quotes and line breaks in the CSV.
- **Two tabs:** saves at the same moment, a frozen tab, and one that's brought back by Back.

### For the owner to decide

I saw each of these, and the worst is first. All are in US dollars, in a till that opens with $200 and leaves $200.

1. **A second tab can lose or double a line that's being moved.** README.md names this, but the ticket says "never". Shift 2 has a $40 parcel, and one tab moves it to shift 1. If another tab types in shift 1 before it hears of the move, the parcel is in neither shift, and its $40 counts as income. If it types in shift 2, the parcel is in both. A move out of a shift that the other tab is covering with a trip also left it in both. There's no warning, and a reload doesn't mend it. I needed a script to make the two tabs act that close together.
2. **Undoing a trip late turns its change into income.** Record a trip that puts $99.50 of change in the next shift, and count that shift, which balances. Then undo the trip and record it again, as you must to move a parcel into or out of a closed shift. The counted shift is now $99.50 over with no clue, and History's income goes from $100.00 to $199.50. The new trip has another slip, and gives its change to a new shift. The question before the undo does say that the change comes off, but **Change put in** can't be typed, so nothing puts it back.
3. **Moving a slip can take a whole shift out of History's totals.** Shift 1 balances with $100 of cash sales, no slips and its card sales left blank. Shift 2 has card sales of 20, and slips of 20 and 8.25. Move the 8.25 to shift 1, and History's income falls from $128.25 to $20.00. Shift 1 is "Unfinished" until its card sales are typed, and the move's message doesn't say so.
4. **Two tabs that type in one shift at the same moment can go on disagreeing.** README.md names this too. One showed the cards $1.00 short, and the other $2.00. I only saw it with the tabs held up as in `test/two_tabs.py`.
5. **A courier's debt that's settled outside the drawer can't be cleared.** README.md names this. A $30 parcel gets a $40 envelope, so the courier owes $10. If that's paid back but not into the drawer, the debt stays. Typing it in **From the courier** makes the shift $10.00 short, and takes $10.00 off its income.
6. **A long list jumps to its end after each move or removal.** With 30 slips, scroll to the top and move the 2.00 to the shift after. The list shows its last lines, and another press in the same place moved the 25.00 slip. After a handover the stray slips are the first few, so you have to scroll back for each.
