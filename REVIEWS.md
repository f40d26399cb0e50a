# Reviews

## 2027-01-09, at 669d97a

I found no bug, apart from the gaps that are listed below for the owner.

### What I tried

All of it was on the released site, in Chromium.

- **Moving a line:** double clicks and taps at several speeds, a held Enter, Undo by keyboard and after a trip, half-typed boxes, a list of 30, the ticket's cases 1 and 6, and screens from 320 pixels wide.
- **Sharing out:** 2,000 random tills in the four currencies, many with little or no change. The pieces added up, and a separate search agreed on every envelope, and on the 679 nearest drawers that it checked. None took over 0.2 seconds to open.
- **Changing earlier work:** some 470 random counts, additions, moves, undos, trips, new dates, reloads and restores, with every list compared with a model after each. Each backup that I restored was accepted, and empty or cut-off files were refused.
- **Text:** 44 odd amounts and counts, and formulas, quotes and line breaks in the CSV.
- **Two tabs:** saves at the same moment, a frozen tab, and one that's brought back by Back.

### For the owner to decide

I saw each of these, and the worst is first. All are in US dollars, in a till that opens with $200 and leaves $200.

1. **A second tab can lose or double a line that's being moved.** README.md names this, but the ticket says "never". Shift 2 has a $40 parcel, and one tab moves it to shift 1. If another tab types in shift 1 before it hears of the move, the parcel is in neither shift, and its $40 counts as income. If it types in shift 2, the parcel is in both. A move out of a shift that the other tab is covering with a trip also left it in both. There's no warning, and a reload doesn't mend it. I needed a script to make the two tabs act that close together.
2. **Undoing a trip late turns its change into income.** Record a trip that puts $99.50 of change in the next shift, and count that shift, which balances. Then undo the trip and record it again, as you must to move a parcel into or out of a closed shift. The counted shift is now $99.50 over with no clue, and History's income goes from $100.00 to $199.50. The new trip has another slip, and gives its change to a new shift. The question before the undo does say that the change comes off, but **Change put in** can't be typed, so nothing puts it back.
3. **Moving a slip can take a whole shift out of History's totals.** Shift 1 balances with $100 of cash sales, no slips and its card sales left blank. Shift 2 has card sales of 20, and slips of 20 and 8.25. Move the 8.25 to shift 1, and History's income falls from $128.25 to $20.00. Shift 1 is "Unfinished" until its card sales are typed, and the move's message doesn't say so.
4. **Two tabs that type in one shift at the same moment can go on disagreeing.** README.md names this too. One showed the cards $1.00 short, and the other $2.00. I only saw it with the tabs held up as in `test/two_tabs.py`.
5. **A courier's debt that's settled outside the drawer can't be cleared.** README.md names this. A $30 parcel gets a $40 envelope, so the courier owes $10. If that's paid back but not into the drawer, the debt stays. Typing it in **From the courier** makes the shift $10.00 short, and takes $10.00 off its income.
6. **A long list jumps to its end after each move or removal.** With 30 slips, scroll to the top and move the 2.00 to the shift after. The list shows its last lines, and another press in the same place moved the 25.00 slip. After a handover the stray slips are the first few, so you have to scroll back for each.

## 2027-01-09, a second review, at 0a83678

I looked where the review above didn't, and found two bugs. The first can lose data, but only after a crash or with full storage.

### Bugs

All are in US dollars, in a till that opens with $200 and leaves $200. "The small shop" has one shift, with fifteen $20 bills and cash sales of 100. Its trip pays in $0.50, and starts a shift with $99.50 of change. To fill the storage I called DevTools' `Storage.overrideQuotaForOrigin`, and waited 31 seconds for Chromium to notice.

**1. A restore or a trip can be half saved, which mixes two shops or turns change into income.** README.md says that trips are "saved, backed up, restored and erased with the shifts". So the page should reopen with all of a change or none of it, and once there's room, it should save all that it shows. I saw it do neither, in four ways:

- **A crash during a restore, with no warning.** Take the small shop with its trip, and restore a backup of 704 shifts. Of those, 700 have $60 bags that one trip covered, and four have $100 bags that wait. Kill the browser 30 to 50 ms after pressing **Restore**, and open it again. It should have the small shop, or else $42,400.00 of income and $400.00 in the safe. It had 705 filled-in shifts, $42,500.00 of income and **$42,400.00 in the safe**, with the small shop's trip and not the backup's. That happened in 2 of 33 kills, all within a second of the press.
- **The same restore with too little room,** under a quota of 150,000 bytes. The page says that it has restored them, and that the changes couldn't be saved. Reopened, it had neither shop. The small shop's trip was lost, so its banked $100.00 was back in the safe. The backup's trip and 700 shifts were there, and its four latest weren't. Income was $42,100.00.
- **A trip that's recorded while the storage is full.** Record the small shop's trip with a quota of 1 byte, dismiss the notice that it couldn't be saved, and lift the quota. Count $299.50 in the new shift, with cash sales of 0, and it balances. No notice comes back, but 70 seconds later a new tab had the count and no trip. The shift was $99.50 over, History's income was $199.50 in place of $100.00, and the safe had $199.50 in place of $99.50. The browser does ask before a reload. A move that failed in the same way was saved whole at the next key.
- **A restore that fails, and then a key.** Take the small shop with its trip, and with a quota of 1 byte, restore a shop in euros that has a trip of its own. Lift the quota, and type in any cell. A new tab had the dollar shift among the euro ones, with its $100.00 of income as €100.00, and the dollar trip in place of the euro one. A backup saved there was refused, as "That isn't a backup from this page". With both shops in dollars, they were mixed too.

**2. The usual mix's dialog says "New shifts keep this" where they won't.** Count shift 1, press **New shift**, and go back to shift 1. In **Usual mix**, change the $1 bills from 45 to 25, and save. Count shift 2, and start a third. It should have 25, as the dialog said, or else the dialog shouldn't say so. Both later shifts have 45, so their drawers and orders follow the old mix.

### For the owner to decide

I saw each of these, and the worst is first. The six in the review above still stand.

1. **Record trip records the plan as it is now, which may not be the slip that went to the bank.** Print a slip that pays in $100.00. Let another shift be cashed up with a $60.00 bag, and then press **Record trip**. It records $160.00 and closes both shifts, and the safe shows $0.00 while that bag is still in it. No bag can be left out of a trip. A reload does the like, as README.md says. The small shop's slip, with **Get change** cleared, pays in $100.00, but after a reload it was recorded as $0.50, with $99.50 of change that was never fetched.
2. **A shift that a trip starts keeps the trip's date.** Record the small shop's trip on Saturday night, and press **New shift** on Monday. The page says "Count this shift before you start another", and Monday's count goes in a shift that's dated Saturday. Only its heading shows that.
3. **Deleting a shift can make up a debt to the courier.** Shift 1's $30 parcel gets a $40 envelope, and shift 2 records the $10 from the courier. Delete shift 1, whose question says "The other shifts stay as they are". Shift 2 now says "You owe the courier $10.00".
4. **One shift that's started under a wrong clock misdates the later ones.** README.md names this. With the clock a month ahead, a new shift was dated Feb 9. With the clock put right, so were the next two days' shifts, with no warning.

### What I tried

All of it was on the released site, in Chromium.

- **Storage:** killing the browser after a trip or a restore, closing a tab just after a key, a real quota, and clearing the site's data while it's open. Shifts and backups from two older builds, 5095187 and e578894, opened with the same figures.
- **Months of use:** 200 shifts typed one after another in the four currencies, with 95 trips and 114 planted mistakes. Each mistake's first clue was right, and its button balanced the shift. The safe, the courier's debt and each reopened slip agreed with a ledger that I kept from what the page showed.
- **Size:** 4,000 waiting bags with parcels, on one trip. Opening Bank, recording, restoring and undoing each took under four seconds.
- **History:** sorting each column both ways, and choosing a month from the last page. Also five languages and time zones, on both sides of the date line.
- **Input and layout:** Escape and Ctrl+Z in cells, an input method and emoji in the note, double clicks on a correction and on the buttons that record, delete and erase, a long note in print, and plain HTTP. Counts and amounts fit their cells at widths from 320 to 1,366 pixels, apart from a shift with $11,000 in $100 bills and piles of over 1,200, at 320 and 1,120.
