# Till Cash-Up

A page for cashing up a corner shop's till. Type how many of each coin and bill are in the drawer, with the register's totals, the card slips and any cash that was collected for parcels. The page finds the difference, looks for a mistake that would explain it, shares the cash between tomorrow's drawer, the bank bag and the parcel envelope, and writes a change order. It keeps count of the bags in the safe, and plans the trip to the bank.

It knows US and Canadian dollars, euros and pounds. There's no server, and shifts and trips are saved in the browser. It's written in Stet, whose pages are experimental, and it has only been tried in Chromium.

    stet run --watch    # serves it at http://127.0.0.1:8080
    stet test           # runs the tests, and with --scripts those in test/ too
    stet prove          # proves the claims
    stet release        # writes the site to site/dist

## Using it

It opens on an example shop that you can type over. **Start my own till** begins a real one.

1. Fill in a shift's column. Enter moves down, and Escape puts a cell back. A cell takes sums, such as `40+13`, or `2r+5` for two rolls and five loose coins.
2. If it doesn't balance, read the clues. They cover a sale on the wrong key, settling up with the courier, change that never reached the drawer, an opposite difference on the shift before or after, a slip in that shift's pile, a wrong opening amount, a parcel that was also rung up, a payout that wasn't made, swapped digits, a slip that's doubled, lost or never rung up, and miscounts. A clue is a match and not a finding, so check it. Where the mistake is only paperwork, a button corrects it and says so in the shift's note.
3. Fill the drawer, the bag and the envelope as they're shown. **Usual mix** sets what you like to open with.
4. At the next cash-up, press **New shift**. It opens with what was left.

If a parcel, a payout or a slip was typed in the wrong shift, open its list, and press the arrow that moves it to the shift before or after.

If an envelope is rounded up or short, that shift and the later ones say what the courier owes you, or you owe the courier. When you settle up through the drawer, type the amount in **From the courier** or **To the courier**.

**Bank** shows what's in the safe, and plans the next trip. Print the plan as your paying-in slip, and press **Record trip** before you go. Put the change in the latest shift's drawer, where it shows as **Change put in**. Past slips can be reopened, and the latest trip can be undone until its change has been counted.

Bags from before there was a Bank screen are all waiting. If they've been banked already, record one trip with **Get change** cleared and the loose coins ticked, which empties the safe.

**History** has totals, a chart and a CSV download. The buttons at the top print the open shift or the slip, dark on white in either mode, and save or restore a backup.

## Its rules

### Proved, for any count

Each rule here is proved for the code that works it out. That the page gives that code the right shifts and amounts, and then shows and saves its answers, is only tested. Only sharing out is proved always to finish.

Sharing out the cash, in `cash_up.stet` and the files that it calls:

- **Nothing is lost or made up.** For each kind of coin and bill, the drawer, the bank bag and the envelope add up to the number counted.
- **Parcel money is never kept or banked.** The envelope gets the least amount that covers the parcels, or all the cash if that's too little.
- **The drawer is exact, or else the nearest.** No other way of sharing the cash, with as much in the envelope, comes nearer to the amount to leave. That includes filling the envelope with other coins. Of two amounts that are equally near, it gets the higher.
- **The drawer's mix is the most useful.** Its needs come in this order: two thirds of the usual number of each kind, and then the usual number, both from the smallest piece up; then spare bills, from the smallest; then spare coins, from the largest; and last the kinds outside the usual mix, from the smallest. No other way of making the same amounts does better for one need without doing worse for an earlier one. So if the drawer could have had two thirds of every kind, or its whole usual mix, it does. Nor does it give up smaller change just to keep a larger piece that's outside the usual mix.
- **It always finishes,** without a panic, unless a sum overflows or the stack runs out. How quickly isn't proved.

Income, in `cash_up.stet`, `ledger.stet` and `history.stet`:

- **Parcel money is never income.** Income is the count, less the opening amount, the parcels, cash from the courier and change put in, plus payouts, cash to the courier and card slips. More parcels, with their cash, change neither the income nor the difference.
- **It isn't carried to the next shift.** A new shift opens with what was left in the drawer, and never with more than the count less the parcels. That's as they stood when it was started, so a parcel that's added or moved later doesn't change its opening amount.
- **It isn't income in the history or the CSV.** Each row of a shift that's filled in has that same income, and the total adds up those rows. The CSV has a line for each row, with each figure under its own heading. Its quoting, the choice of a month, and the totals other than income and parcels are only tested.
- **Settling up isn't income either.** Cash from or to the courier, once it's recorded, changes neither the income nor the differences. The envelope still has only the parcels to cover.
- **Nor is change that's put in.** With its cash, it changes neither the income nor the differences.
- **Undoing a trip never makes a counted shift's cash over.** A saved trip is only undone if each counted shift's difference stays as it was, or goes to zero. A shift only stops the undo if it got the change, is counted and isn't short by just that. Change that's counted after its trip was undone does show as income.

The safe, in `bag.stet`, `plan.stet`, `safe.stet` and `trips.stet`:

- **Every piece is accounted for.** For each coin and bill, the waiting bags and the covered ones equal the safe plus what trips took out, and the safe never has fewer than none. A bag waits if, and only if, its shift is counted and isn't closed. A shift is closed just when a trip covers its bag, and no bag is covered twice.
- **Parcel money never enters the safe.** A bag is the bank's share of its shift's count, and is never worth more than the count less the parcels.
- **A trip adds up.** What it takes out is worth exactly what's paid in plus its change, and it never pays in less than nothing.
- **The plan never takes what isn't there.** It fills the change order from the safe, hands over the other bills and whole rolls, buys what it can of the rest from the smallest piece up, and pays in what remains. That it's given the whole safe, and the latest waiting shift's order, is only tested.
- **A trip is refused just when** a waiting shift isn't filled in, or it would take nothing. Otherwise it follows the plan and covers every waiting bag, and its change goes to a shift that hasn't been counted. A shift's change is the sum of what trips gave it.
- **A closed shift keeps its count, parcels, amount to leave and usual mix,** whatever has been saved over it. It's only tested that those give the same bag again, that it comes back if it's deleted, that a trip which was planned is always accepted, and that a saved trip never changes.

Dates, in `dating.stet`:

- **A counted shift's date never moves by itself.** A shift that does move goes forward to today, with nothing that's typed in it changed but its name. Which uncounted shifts move, what stops them, and the new name are only tested.

The courier, in `courier.stet`:

- **Every envelope is accounted for.** Over any run of shifts, the envelopes and the cash to the courier, less the cash from the courier, equal the counted shifts' parcels plus what the courier owes. Below zero, the shop owes. The debt always uses the envelopes that the cash is shared into.

Clues, in `ledger.stet`, `clues.stet` and `mistakes.stet`:

- If the card slips are over by just what the cash is short, the first clue is a card sale rung up as cash. The other way round, it's a cash sale rung up as a card.
- If the next shift, or the one before, is filled in and has the exact opposite cash difference, a clue says so. Shifts go by date, and then in the order that they were started.
- If it has the exact opposite card difference, a clue asks about a slip in the wrong pile. Such a clue is first if the cash balances.
- A clue asks about the courier if, and only if, the cash is over by just what the courier owed from earlier shifts, or short by just what the shop owed, allowing for what this shift records. It's first if the cards balance.
- A clue asks about the change if, and only if, the cash is short by just the change put in.
- Those clues are always shown. Any others only fill the list up to four, and finding them is only tested.
- What a clue says of a neighboring shift's difference, or of what it left, is true of that shift.
- Every clue's mistake would account for the whole card difference, or shrink the cash difference, or both. What each kind of mistake does to the differences follows from what it does to the typed totals.
- A correction moves the differences by just that much, and changes no figure but the register totals, the opening amount, the courier's cell or the slips that it's about. One that only mends the register's totals leaves the income as it was. Which clues offer one, its line in the note and its Undo are only tested.

Moving a line, in `line_move.stet` and `tally.stet`:

- **No line is lost or doubled.** After a move or its undo, the two shifts have the same parcels, payouts and slips between them, with the same amounts and names. Nothing else that's typed in either changes. Saving them isn't proved, and a second tab that saves at the same moment [can lose or double the line](#moving-a-line).
- **The two shifts have the same income between them.** History's total can still change, since it leaves out a shift that isn't filled in. A shift with blank card sales becomes one of those when it gets a slip.
- **The line goes to the end, and Undo puts it back.** The other lines keep their order, and an undo leaves both lists as they were before the move.
- **A move or its undo is refused just when** either shift has gone, either list has changed in the meantime, or it would change a closed shift's parcels.
- A shift's neighbors are the ones just before and after it.

The rest, in `change_order.stet`, `field.stet`, `tally.stet`, `backup.stet` and `app.stet`:

- A change order has one line for each pile in the drawer that's under two thirds full, and no other lines. Each has the fewest rolls or bills that fill its pile. A full pile has its usual number, unless the usual mix is worth more than the amount to leave. Then the largest pieces are cut back until it fits. The size of a roll and the order's cost are only tested.
- A cell holds the number that was read from its text, and refuses only text that can't be read. The reading itself is only tested.
- Typing in a cell, or removing a line from a list, changes nothing else in the shift. Adding a line changes that list's total by its amount, and nothing outside the list. That it keeps its name, and leaves the other lines alone, is only tested. A list's total is the one that the cash-up uses.
- A backup is only read if its shifts have different ids, and they and their counts are all in one currency, and its trips take no more of any kind than their bags held. That those bags match its shifts, and that a good one reads back, are only tested.
- Deleting a shift, erasing everything, restoring a backup and undoing a trip each happen only after a yes. That they delete the right things, and that nothing else deletes anything, is only tested.

### Only tested

Page tests read back the three places, the warning that an amount can't be made, the clues, the courier's debt, the change order, the safe, the slips, the past trips, the bags that a trip covers, the usual mix, closed shifts, moved lines with their messages, and the history. Also only tested are what each coin and bill is worth, reading what's typed, when a shift counts as filled in, the wording of the clues, refusing a future date, showing the year, and saving.

The amounts and the mix are also compared with trying every possibility on small drawers, and sharing out is run on tills at the cells' limits. Reading an amount is compared with a list of the ways to write it. Most kinds of mistake are planted in a shift that balances, to see that they're found and corrected. The plan is compared with one that's made a roll at a time, and the safe is added up afresh after random counts, trips, deletions and undos. Random moves and undos are compared with plain piles of slips. After random counts, trips, undos, restores and erases, with the storage filled and freed, a new tab is compared with the shops that were shown. A trip's shift is compared with a model of its name and date, after random days and edits.

Four scripts drive the built site in Chromium, and need Python. One checks the colors of every printed text in both modes, and that a slip fits one sheet. One moves a parcel and times typing with 9,000 shifts and 2,999 trips. One restores a backup with too little room, or kills the browser while it's being saved. The last has two tabs record a trip, or move a slip, at the same moment, and also with the tabs held up as on a busy machine.

### Checked at run time

A count or an amount is checked against its limits when it's typed, and when it's read from storage or a backup. A saved trip is checked against the ones before it. If it takes what wasn't there, covers a bag again or can't be read, it's left out, and the page says so.

## The safe and the bank

- A counted shift's bag waits until a trip covers it, even if it's empty. The safe holds all the bags, less what trips took out.
- The plan fills the latest waiting shift's change order from the safe, in bills and whole rolls, and hands over all other bills and whole rolls. That money buys the rest of the order, from the smallest piece up, and what remains is paid in. Without **Get change** there's no order. With **Bank the loose coins too**, those are handed over as well. The two choices are saved, and kept until the trip is recorded. A restore or a new till starts with them afresh.
- A trip is dated today, and covers every waiting bag. It's refused while a waiting shift isn't filled in, or if it would take nothing. The page names up to five such shifts, and counts the rest. Loose coins can go on a trip that has no bag.
- The page can't know which bags went to the bank, and no bag can be left out of a trip. One that's cashed up between printing the slip and recording the trip is recorded as banked too. So beside **Record trip** the page says how many bags it covers, names the latest one's shift, and tells you to record it before you go.
- Its change goes in the latest shift's drawer, and isn't income. If that shift has been counted, a trip with change starts a new one. If the cash is short by exactly the change, a clue with no button asks about it.
- Until it's first counted, a shift that a trip started moves forward to today, with the name that **New shift** would give it today. Changing its name or date stops that, and neither clearing its count nor undoing the trip changes whether it moves. It keeps its change and all that's typed in it, and the trip keeps its own date. No other shift's date moves by itself. One that an earlier version's trip started moves if that trip stands, and it's uncounted and has the name and date that the trip gave it.
- A covered shift is closed: its count, parcels, amount to leave and usual mix can't be changed. Neither it nor a shift with change put in can be deleted. A trip keeps a copy of those shifts, so this holds even against a tab that hasn't heard of it.
- Only the latest trip can be undone, after a yes. Its bags wait again, their shifts reopen and its change comes off. A shift that it started stays.
- A trip with change can't be undone while the shift that got it is counted, and the page names that shift. Clear its count to undo the trip. The one exception is a shift that's filled in and whose cash is short by just that trip's change, which then never went in.
- Trips are saved, backed up, restored and erased with the shifts, but the example's are never saved. A backup is refused if its trips take more of a kind than their bags held, or if a covered shift is missing or has another count, parcels, amount to leave or usual mix.

## Saving

- What's saved is one whole shop, as the page showed it at some moment. After a crash, or with the storage full, the page reopens with all of a trip, its undo, a restore or an erase, or with none of it. Two tabs that save at the same moment are the exception, and so is saving in one tab while another still has a save that failed.
- If a save fails, the page says so. Once there's room, the next save stores all that the page shows.
- Tills and backups from earlier versions open with the same figures. An earlier version can't read what this one saves, so reload any tab that's still on one.

## Moving a line

- A parcel, a payout or a slip can move to the neighboring column of the grid, whatever its date. It goes to the end of the same list there, with its amount and its name. Where there's no such shift the button is disabled.
- Moving a line, or undoing that, never loses or doubles it, and changes nothing else that's typed in any shift. So it isn't written in the note, as a correction is.
- A closed shift's parcels stay as they are, so no parcel moves into it or out of it, even by Undo. Such a button is disabled. Its payouts and slips can move.
- **Undo**, in the move's message, puts the line back in its old place, and keeps whatever else has been typed since. It does nothing, and says so, if either list is no longer as the move left it, or either shift has gone. The message lasts ten seconds, or until the next move, and F8 takes the focus to it.
- A slip that's moved into a shift with blank card sales leaves that shift unfinished, and so out of History's totals, until they're typed. The move's message doesn't say so.
- A long list jumps to its end after a line is moved or removed.
- Tabs can't lock what they save, so the later save of a shift wins. If two tabs move lines between the same two shifts at the same moment, both end up showing the later move. If a second tab saves just one of a move's two shifts, or covers its parcels with a trip, in the moment before it hears of the move, the line can end up in both shifts or neither.

## Other rules and limits

- Parcels are paid for in cash only.
- Card income comes from the slips, so a lost slip is typed in from the terminal's report.
- The envelope is filled before the drawer. If it can't be exact it's rounded up. It says that the courier owes the extra when that's the whole debt, and otherwise only that it has extra.
- The courier is settled with only through the drawer. The debt counts every saved envelope, so a debt that's settled outside the drawer still shows, and can't be cleared.
- Deleting a shift takes its envelope and its settling up out of the debt, so the later shifts can show a debt that isn't real.
- The courier's two cells are blank for zero, as in shifts and backups from before there were any, and refuse a negative amount.
- An exact drawer always beats a more useful one. Of two amounts that are equally near, the drawer gets the higher.
- A clue about a slip in the wrong pile has no button. A slip that was never rung up may still be suggested below it.
- A date after today, by the device's clock, is refused when it's typed. A saved or restored shift that has one still opens, and can be renamed. A shift's heading and title have its year whenever that isn't this year.
- A new shift always comes last, even after one that's dated in the future. So a shift that's started or first counted while the device's clock is ahead misdates the later ones, with no warning. The dates can be put right by hand.
- An amount's cents follow a point or a comma, and its symbol goes at either end. Text that could be a slip, such as `12.505`, `0,500` or `12€50`, is refused.
- A shift's opening amount is fixed when the shift is added. If what was left is past 9,999,999.99, it's the amount that was meant to be left. If the shift before is changed later, a mismatch that would help explain a difference shows up as a clue.
- A usual mix that's saved on a shift goes to the later shifts too, if none of them has been counted. Otherwise only that shift changes, and the dialog says so. A new shift takes the latest one's mix.
- A pile is ordered when it's under two thirds of its usual number, or of as many as the amount to leave has room for.
- The history's chart has a date under every bar if there's room, and otherwise under evenly spaced ones.
- A shop has one currency. To change it, erase everything from the Backup dialog and start again. There's no row for €500.
- A backup leaves out saved shifts and trips that can't be read. Restoring one erases them with the rest, and counts them in its warning.
- If two tabs type in the same shift, or record different trips, at the same moment, the later save wins. Rarely, the other tab goes on showing its own until it's reloaded.
- A cell takes up to 99,999 pieces, or 9,999,999.99.

## The code

Everything is in `site/src`, and a file's tests and styles are beside it. `proofs/found`, at the top, has the proofs that `stet prove` saved, and `test` has the scripts.

| Part | Files |
|-|-|
| Sharing out the cash | `money`, `cash`, `search` (with `proofs/search`), `split`, `mix` (with `proofs/mix`), `change_order` |
| Checking a shift | `shift`, `cash_up`, `mistakes`, `clues`, `explain`, `ledger`, `courier`, `line_move` |
| The safe and the bank | `bag`, `plan`, `safe`, `trips`, `dating` |
| Text in and out | `typed`, `field`, `tally`, `history`, `backup` |
| State | `book`, which starts with `example`, and `saved`, which has all that the browser keeps |
| Views | `app`, and the rest |

The page uses Stet's look, icons, dialogs, toasts, tabs, tooltips and file button, and `extra/data_table` for the history and the past trips. It leaves two parts:

- `extra/data_table/grid`, for the count. Its rows are records of one type and its columns are their fields, while here each column is a shift and the rows hold counts, amounts, lists and sums. It also keeps an edit only when the cell is left, and these totals follow each key.
- `extra/undo`. A correction or a move is undone from its toast, and a trip by removing it, so there's no history of edits to keep.
