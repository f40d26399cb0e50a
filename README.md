# Till Cash-Up

This is a web page for cashing up a corner shop's till. You type how many of each coin and bill are in the drawer, with the register's totals, the card slips and any cash collected for parcels. The page finds the difference, and looks for a mistake that would explain it. It shares the cash between tomorrow's drawer, the bank bag and the parcel envelope, and writes a change order. It also keeps count of the safe, and plans the trip to the bank.

It knows US and Canadian dollars, euros and pounds. There's no server, so everything is saved in the browser. It's written in Stet, whose pages are experimental, and it has only been tried in Chromium.

## Cashing up a shift

Run `stet run --watch` in this folder, and open http://127.0.0.1:8080. The page opens on an example shop that you can type over. Nothing in the example is saved.

1. Press **Start my own till**. Choose US dollars, type 200 for the drawer, and press **Start counting**.
2. Count the drawer, by typing the second column of the table below. Enter moves down, and Escape puts a cell back. A cell takes sums, and `1r+20` means a roll and twenty loose coins.
3. Type 153.40 in **Register cash sales**, and 20 in **Register card sales**.
4. Open **Parcel cash**, add a parcel of 30, and press **Done**. In the same way, add 20 and 18.40 to **Card slips**.
5. The page says "Cash is $18.40 short", and asks "Was a card sale rung up as cash?" Press **Move $18.40 to card sales**. It all balances, with $173.40 of shop income.
6. Fill the drawer, the bag and the envelope as the page shows them.

| Kind | You type | Drawer | Bank bag | Parcel envelope |
|-|-|-|-|-|
| $50 bills | `1` | | 1 | |
| $20 bills | `7` | 2 | 4 | 1 |
| $10 bills | `5` | 4 | | 1 |
| $5 bills | `13` | 12 | 1 | |
| $1 bills | `40+5` | 45 | | |
| 25¢ coins | `20` | 20 | | |
| 10¢ coins | `1r+20` | 70 | | |
| 5¢ coins | `50` | 50 | | |
| 1¢ coins | `50` | 50 | | |
| **Total** | **$365.00** | **$200.00** | **$135.00** | **$30.00** |

The quarters are low, so the change order asks for "1 roll of 25¢ coins". At the next cash-up, press **New shift**, which opens with the $200.00.

**Usual mix** sets the coins and bills that you like to open with. **Bank** shows the safe and plans the next trip, and **History** has totals, a chart and a CSV download. The buttons at the top save or restore a backup, and print the open shift or the paying-in slip, dark on white in either mode.

## What is proved, and what is only tested

The arithmetic is proved for any count. That covers sharing out the cash, keeping parcel money out of the income, the safe, the courier's debt, the strongest clues and moving a line. Each proved rule is in a list headed **Proved** below.

A rule is proved for the code that works it out. That the page gives that code the right shifts and amounts, and then shows and saves its answers, is only tested. Nothing outside those lists is proved, and [How it's tested](#how-its-tested) says how the rest is checked.

## Rules and limits

### Typing

- A cell takes up to 99,999 pieces, or 9,999,999.99. That's checked as the page runs, both when a number is typed and when it's read from storage or a backup.
- An amount's cents follow a point or a comma, and its symbol goes at either end. Text that could be a slip of the finger, such as `12.505`, `0,500` or `12€50`, is refused.
- A shop has one currency. To change it, erase everything from the Backup dialog and start again. There's no row for €500.
- Parcels are paid for in cash only. Card income comes from the slips, so type a lost slip in from the terminal's report.
- A shift is *filled in* once it has a count and its cash sales, and its card sales too if it has slips.

**Proved:**

- A cell holds the number that was read from its text, and refuses only text that can't be read. The reading itself is only tested, as is what each coin and bill is worth.
- Typing in a cell, or removing a line from a list, changes nothing else in the shift.
- Adding a line changes that list's total by its amount, and nothing outside the list. That it keeps its name, and leaves the other lines alone, is only tested. A list's total is the one that the cash-up uses.

### Shifts and their dates

- A shift's opening amount is fixed when the shift is added, even if a parcel is added or moved later. If what was left is past a cell's limit, it's the amount that was meant to be left. If the shift before is changed later, a mismatch that would help explain a difference shows up as a clue.
- A new shift takes the latest one's usual mix. A mix that's saved on a shift goes to the later ones too, if none of them has been counted. Otherwise only that shift changes, and the dialog says so.
- A date after today, by the device's clock, is refused when it's typed. A saved or restored shift that has one still opens, and can be renamed. A shift's heading and title have its year whenever that isn't this year.
- A new shift always comes last, even after one that's dated in the future. So a shift that's started or first counted while the clock is ahead misdates the later ones, with no warning. You can put the dates right by hand.
- A shift that a trip started moves forward to today until it's first counted, and gets the name that **New shift** would give it. Changing its name or date stops that. Neither clearing its count nor undoing the trip changes whether it moves. It keeps its change, and the trip keeps its own date. No other shift's date moves by itself.

**Proved:**

- Shifts go by date, and then in the order that they were started. A shift's neighbors are the ones just before and after it.
- A counted shift's date never moves by itself. A shift that does move goes forward to today, and nothing that's typed in it changes but its name.

### Sharing out the cash

The envelope is filled first, then the drawer, and the rest is bagged. If the amount to leave can't be made, the page says so. An exact drawer always beats a more useful one.

**Proved:**

- For each kind of coin and bill, the drawer, the bag and the envelope add up to the number counted.
- The envelope gets the least amount that covers the parcels, or all the cash if that's too little. So parcel money is never kept or banked.
- No other way of sharing the cash, with as much in the envelope, brings the drawer nearer to the amount to leave. That includes filling the envelope with other coins. Of two amounts that are equally near, the drawer gets the higher.
- The drawer's mix is the most useful. Its first need is two thirds of the usual number of each kind, and its second is the usual number, both from the smallest piece up. Then come spare bills from the smallest, spare coins from the largest, and last the kinds outside the usual mix, from the smallest. No other way of making the same amounts does better for one need without doing worse for an earlier one. So the drawer has two thirds of every kind, or its whole usual mix, whenever it could, and it never gives up smaller change just to keep a larger piece that's outside the usual mix.
- Sharing out always finishes without a panic, unless a sum overflows or the stack runs out. How quickly isn't proved, and nothing else is proved to finish.
- The change order has one line for each pile in the drawer that's under two thirds full, and no other lines. Each asks for the fewest rolls or bills that fill its pile. A full pile has its usual number, but if the usual mix is worth more than the amount to leave, the largest pieces are cut back until it fits. The size of a roll and the order's cost are only tested.

### Income and History

History's totals leave out a shift that isn't filled in. Its chart has a date under every bar if there's room, and otherwise under evenly spaced ones.

**Proved:**

- Income is the count, less the opening amount, the parcels, cash from the courier and change put in, plus payouts, cash to the courier and card slips.
- More parcels, with their cash, change neither the income nor the cash difference. Settling up with the courier and putting change in, once they're recorded, change neither the income nor either difference.
- A new shift opens with what was left in the drawer, and never with more than the count less the parcels. That's as they stood when it was started.
- In History, each shift that's filled in has that same income, and the total adds up those rows. The CSV has a line for each row, with each figure under its own heading. Its quoting, the choice of a month, and the totals other than income and parcels are only tested.

### Clues

A clue is a match and not a finding, so check it. The page looks for these mistakes:

- A sale was rung up on the wrong key, or two digits changed places.
- You settled up with the courier, or the bank's change never reached the drawer.
- A neighboring shift has the opposite difference, or the opening amount is wrong.
- A parcel was also rung up, or a payout wasn't made.
- A card slip is doubled, lost, never rung up or in a neighbor's pile.
- The cash was miscounted.

Where the mistake is only paperwork, a button corrects it and says so in the shift's note, and the correction can be undone. The clue about the change has no button. Nor has the one about a slip in the wrong pile, though a slip that was never rung up may still be suggested below it.

**Proved:**

- If the card slips are over by just what the cash is short, the first clue is a card sale rung up as cash. The other way round, it's a cash sale rung up as a card.
- If a neighboring shift is filled in and has the exact opposite cash difference, a clue says so. If it has the exact opposite card difference, a clue asks about a slip in the wrong pile, and is first if the cash balances.
- A clue asks about the courier if, and only if, the cash is over by just what the courier owed from earlier shifts, or short by just what the shop owed, allowing for what this shift records. It's first if the cards balance.
- A clue asks about the change if, and only if, the cash is short by just the change put in.
- Those clues are always shown. Any others only fill the list up to four, and finding them is only tested.
- What a clue says of a neighbor's difference, or of what it left, is true of that shift.
- Every clue's mistake would account for the whole card difference, or shrink the cash difference, or both. What each kind of mistake does to the differences follows from what it does to the typed totals.
- A correction moves the differences by just that much. It changes no figure but the register totals, the opening amount, the courier's cell or the slips that it's about. One that only mends the register's totals leaves the income as it was.

### The courier

- If an envelope is rounded up or short, that shift and the later ones say what the courier owes you, or you owe the courier. A rounded envelope says that the courier owes the extra when that's the whole debt, and otherwise only that it has extra.
- When you settle up through the drawer, type the amount in **From the courier** or **To the courier**. Those cells are blank for zero, and refuse a negative amount.
- The debt counts every saved envelope, so one that's settled outside the drawer still shows, and can't be cleared.
- Deleting a shift takes its envelope and its settling up out of the debt, so the later shifts can show a debt that isn't real.

**Proved:**

- Over any run of shifts, the envelopes and the cash to the courier, less the cash from the courier, equal the counted shifts' parcels plus what the courier owes. Below zero, the shop owes.
- The debt always uses the envelopes that the cash is shared into. Settling up adds nothing to what an envelope has to cover.

### Moving a line

If a parcel, a payout or a slip was typed in the wrong shift, open its list and press one of its arrows. It moves to the same list in the neighboring column, whatever that shift's date.

- An arrow is disabled if there's no shift on that side, or if it would move a parcel into or out of a closed shift. A closed shift's payouts and slips can move.
- A move isn't written in the note. Its message has **Undo**, which keeps whatever else has been typed since, and says so if it's refused. The message lasts ten seconds, or until the next move, and F8 takes the focus to it.
- A slip that's moved into a shift with blank card sales leaves that shift unfinished, and so out of History's totals, until they're typed. The move's message doesn't say so.
- A long list jumps to its end after a line is moved or removed.

**Proved:**

- After a move or its undo, the two shifts have the same parcels, payouts and slips between them, with the same amounts and names. They have the same income between them, and nothing else that's typed in either changes.
- The line goes to the end of its new list, and the other lines keep their order. An undo leaves both lists as they were before the move.
- A move or its undo is refused just when either shift has gone, either list has changed in the meantime, or it would change a closed shift's parcels.

### The safe and the bank

Each counted shift's bag waits in the safe until a trip covers it, even if it's empty. On the Bank screen, print the plan as your paying-in slip, and press **Record trip** before you go. Put the change in the latest shift's drawer, where it shows as **Change put in**. Past slips can be reopened.

- The plan is for the whole safe, and for the latest waiting shift's change order. Without **Get change** there's no order, and with **Bank the loose coins too** those are handed over as well. The two choices are saved until the trip is recorded, but a restore or a new till starts with them afresh.
- The page can't know which bags went to the bank, and no bag can be left out of a trip. One that's cashed up between printing the slip and recording the trip is recorded as banked too. So beside **Record trip** the page says how many bags it covers, names the latest one's shift, and tells you to record it before you go.
- A trip is dated today. If it has change and the latest shift has been counted, it starts a new one. Loose coins can go on a trip that has no bag.
- If a trip is refused because shifts aren't filled in, the page names up to five of them, and counts the rest.
- A covered shift is *closed*, and all that decided its bag is locked. Neither it nor a shift with change put in can be deleted. A trip keeps a copy of those shifts, so they come back even if another tab deletes them.
- A trip that was planned is always accepted, and a saved trip never changes.
- Only the latest trip can be undone. Its bags wait again, their shifts reopen and its change comes off. A shift that it started stays. If a counted shift stops the undo, the page names it, and you can clear its count to go on.

**Proved:**

- For each coin and bill, the waiting bags and the covered ones equal the safe plus what trips took out, and the safe never has fewer than none. A bag waits if, and only if, its shift is counted and isn't closed. A shift is closed just when a trip covers its bag, and no bag is covered twice.
- A bag is the bank's share of its shift's count, and is never worth more than the count less the parcels.
- The plan never takes what isn't there. It fills the change order from the safe, in bills and whole rolls, and hands over the other bills and whole rolls. That money buys what it can of the rest of the order, from the smallest piece up, and what remains is paid in.
- What a trip takes out is worth exactly what's paid in plus its change, and it never pays in less than nothing.
- A trip is refused just when a waiting shift isn't filled in, or it would take nothing. Otherwise it follows the plan and covers every waiting bag, and its change goes to a shift that hasn't been counted. A shift's change is the sum of what trips gave it.
- A closed shift keeps its count, parcels, amount to leave and usual mix, whatever has been saved over it. That those give the same bag again is only tested.
- A counted shift that got a trip's change stops that trip from being undone, and no other shift does. The one exception is a shift that's filled in and short by just that change, which then never went in. So undoing a saved trip leaves each counted shift's difference as it was, or at zero. Change that's counted after its trip was undone does show as income.

### Saving and backups

- Trips are saved, backed up, restored and erased with the shifts.
- What's saved is one whole shop, as the page showed it at some moment. After a crash, or with the storage full, the page reopens with all of a trip, its undo, a restore or an erase, or with none of it. [Two tabs](#two-tabs) are the exception.
- If a save fails, the page says so. Once there's room, the next save stores all that the page shows.
- As the page runs, it checks each saved trip against the ones before it. If one takes what wasn't there, covers a bag again or can't be read, it's left out, and the page says so.
- A backup leaves out saved shifts and trips that can't be read. Restoring one erases them with the rest, and counts them in its warning.
- A backup is refused if a covered shift is missing, or has another count, parcels, amount to leave or usual mix.

**Proved:**

- A backup is only read if its shifts have different ids, they and their counts are all in one currency, and its trips take no more of any kind than their bags held. That a good backup reads back is only tested.
- Deleting a shift, erasing everything, restoring a backup and undoing a trip each happen only after a yes. That they delete the right things, and that nothing else deletes anything, is only tested.

### Two tabs

Tabs can't lock what they save, so two that act together can lose work.

- If two tabs type in the same shift, or record different trips, at the same moment, the earlier save is lost. Rarely, its tab goes on showing its own until it's reloaded.
- If two tabs move lines between the same two shifts at the same moment, both end up showing the later move.
- A line can end up in both shifts or in neither. That happens if a second tab saves just one of a move's two shifts, or covers its parcels with a trip, in the moment before it hears of the move.
- What's saved may not be one whole shop if two tabs save at the same moment, or if one saves while another still has a save that failed.

### Earlier versions

- Tills and backups from earlier versions open with the same figures. Those from before there were cells for the courier have zero in both.
- The versions that stored trips apart from shifts, or had no trips, can't read what this one saves. Reload any tab that's still on one.
- Bags from before there was a Bank screen are all waiting. If they've been banked already, record one trip with **Get change** cleared and the loose coins ticked, which empties the safe.
- A shift that an earlier version's trip started moves forward to today only if that trip stands, and the shift is uncounted and still has the name and date that the trip gave it.

## The code

    stet test           # runs the tests, and with --scripts those in test/ too
    stet prove          # proves the claims
    stet release        # writes the site to site/dist

The program is in `site/src`, where a file's tests and styles are beside it, and its claims are in it. At the top, `proofs/found` has the proofs that `stet prove` saved, `saved` has the record of the stored types, and `test` has the scripts.

| Part | Files |
|-|-|
| Sharing out the cash | `money`, `cash`, `search` (with `proofs/search`), `split`, `mix` (with `proofs/mix`), `change_order` |
| A shift and its neighbors | `shift`, `cash_up`, `ledger`, `dating`, `courier`, `line_move` |
| Clues | `mistakes`, `clues`, `shortlist`, `explain` |
| The safe and the bank | `bag`, `plan`, `safe`, `trips`, `closing`, `undoing` |
| Text in and out | `typed`, `field`, `tally`, `history`, `backup` |
| State | `book` has the actions, `shop` is either `saved` or the `example`, `entries` is what the browser stores, and `calendar` has today's date |
| Only for older tills | `old_trips`, and the parts of `entries`, `saved` and `dating` that say so |
| Views | `app`, `wording`, and the rest |
| Tests with no file of their own | `readme.tests`, `dating_page.tests`, and the helpers in `*helpers.tests` |

### How it's tested

Page tests read back each screen's figures, warnings and wording, and one runs the cash-up above. Other tests compare the program with something plainer:

- The amounts and the mix are compared with trying every possibility on small drawers, and sharing out is run on tills at the cells' limits.
- Reading an amount is compared with a list of the ways to write it.
- Most kinds of mistake are planted in a shift that balances, to see that they're found and corrected.
- The plan is compared with one that's made a roll at a time, and the safe is added up afresh after random counts, trips, deletions and undos.
- Random moves and undos are compared with plain piles of slips.
- After random counts, trips, undos, restores and erases, with the storage filled and freed, a new tab is compared with the shops that were shown.
- A trip's shift is compared with a model of its name and date, after random days and edits.

Four scripts drive the built site in Chromium, and need Python:

- `printout.py` checks the colors of every printed text in both modes, and that a slip fits one sheet.
- `many_shifts.py` moves a parcel and times typing with 9,000 shifts and 2,999 trips.
- `cut_short.py` restores a backup with too little room, or kills the browser while it's being saved.
- `two_tabs.py` has two tabs record a trip, or move a slip, at the same moment, and also holds them up as a busy machine would.

### Stet's parts

The page uses Stet's look, icons, dialogs, toasts, tabs, tooltips and file button, and `extra/data_table` for the history and the past trips. It leaves two parts:

- It doesn't use `extra/data_table/grid` for the count. That grid's rows are records of one type and its columns are their fields, while here each column is a shift and the rows hold counts, amounts, lists and sums. It also keeps an edit only when the cell is left, and these totals follow each key.
- It doesn't use `extra/undo`. A correction or a move is undone from its toast, and a trip by removing it, so there's no history of edits to keep.
