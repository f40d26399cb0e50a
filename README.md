# Till Cash-Up

A page for cashing up a corner shop's till. Type how many of each coin and bill are in the drawer, with the register's totals, the card slips and any cash that was collected for parcels. The page finds the difference, looks for a mistake that would explain it, shares the cash between tomorrow's drawer, the bank bag and the parcel envelope, and writes a change order.

It knows US and Canadian dollars, euros and pounds. There's no server, and shifts are saved in the browser. It's written in Stet, whose pages are experimental, and it has only been tried in Chromium.

    stet run --watch    # serves it at http://127.0.0.1:8080
    stet test           # runs the tests
    stet prove          # proves the claims
    stet release        # writes the site to site/dist

## Questions for the owner

The brief doesn't settle these. The first three can make the income wrong.

1. **Where should the courier's change go?** If $70 of parcels is rounded up to $80, the page says that $10 is owed, and then forgets it. Put back in the drawer, it makes the next shift $10 over and is income twice, so bank it apart for now. An envelope that's short is forgotten too. The page could carry both debts forward.
2. **Can a parcel be paid for by card?** The page assumes not. One that isn't listed as a parcel is income, and one that is looks like a sale on the wrong key. Each parcel could say how it was paid.
3. **Should a lost card slip lower the income?** It does, though the bank probably paid it. Card income could come from the register.
4. **Should card differences be matched between shifts?** Only cash differences are. A slip in the wrong shift's pile looks lost on one shift and never rung up on the other.
5. **Is an exact drawer always better than a useful one?** To leave $200 from two $100 bills and 99 $1s, it keeps the two bills and banks the change. It could offer $199.
6. **Should a date in the future be refused?** It's accepted, and a new shift always follows the latest. So after a slip such as 2072, new shifts get that date until it's put right, and only History shows the year.
7. **Is a €500 bill needed?** The grid has no row for one.

## Using it

It opens on an example shop that you can type over. **Start my own till** begins a real one.

1. Fill in a shift's column. Enter moves down, and Escape puts a cell back. A cell takes sums, such as `40+13`, or `2r+5` for two rolls and five loose coins.
2. If it doesn't balance, read the clues. They cover a sale on the wrong key, an opposite difference on the shift before or after, a wrong opening amount, a parcel that was also rung up, a payout that wasn't made, swapped digits, a slip that's doubled, lost or never rung up, and miscounts. A clue is a match and not a finding, so check it. Where the mistake is only paperwork, a button corrects it and says so in the shift's note.
3. Fill the drawer, the bag and the envelope as they're shown. **Usual mix** sets what you like to open with.
4. At the next cash-up, press **New shift**. It opens with what was left.

**History** has totals, a chart and a CSV download. The buttons at the top print the open shift, and save or restore a backup.

## Its rules

### Proved, for any count

Sharing out the cash, in `cash_up.stet` and the files that it calls:

- **Nothing is lost or made up.** For each kind of coin and bill, the drawer, the bank bag and the envelope add up to the number counted.
- **Parcel money is never kept or banked.** The envelope gets the least amount that covers the parcels, or all the cash if that's too little.
- **The drawer is exact, or else the nearest.** No other way of sharing the cash, with as much in the envelope, comes nearer to the amount to leave. That includes filling the envelope with other coins. Of two amounts that are equally near, it gets the higher.
- **The drawer's mix is the most useful.** Its needs come in this order: two thirds of the usual number of each kind, and then the usual number, both from the smallest piece up; then spare bills, from the smallest; then spare coins, from the largest; and last the kinds outside the usual mix, from the smallest. No other way of making the same amounts does better for one need without doing worse for an earlier one. So if the drawer could have had two thirds of every kind, or its whole usual mix, it does. Nor does it give up smaller change just to keep a larger piece that's outside the usual mix.
- **It always finishes,** without a panic, unless a sum overflows or the stack runs out. How quickly isn't proved.

Income, in `cash_up.stet`, `ledger.stet` and `history.stet`:

- **Parcel money is never income.** Income is the count, less the opening amount and the parcels, plus payouts and card slips. More parcels, with their cash, change neither the income nor the difference.
- **It isn't carried to the next shift.** That opens with what was left in the drawer, and never with more than the count less the parcels.
- **It isn't income in the history or the CSV.** Each row of a shift that's filled in has that same income, and the total adds up those rows. The CSV has a line for each row, with each figure under its own heading. Its quoting, the choice of a month, and the totals other than income and parcels are only tested.

Clues, in `ledger.stet`, `clues.stet` and `mistakes.stet`:

- If the card slips are over by just what the cash is short, the first clue is a card sale rung up as cash. The other way round, it's a cash sale rung up as a card.
- If the next shift, or the one before, is filled in and has the exact opposite cash difference, that's among the four clues that are shown. Shifts go by date, and then in the order that they were started. Finding the other clues is only tested.
- What a clue says of a neighboring shift's difference, or of what it left, is true of that shift.
- Every clue's mistake would account for the whole card difference, or shrink the cash difference, or both. What each kind of mistake does to the differences follows from what it does to the typed totals.
- A correction moves the differences by just that much, and changes nothing but the register totals, the opening amount or the slips that it's about. One that only mends the register's totals leaves the income as it was. Which clues offer one is only tested.

The rest, in `change_order.stet`, `field.stet`, `tally.stet`, `backup.stet` and `app.stet`:

- A change order has one line for each pile in the drawer that's under two thirds full, and no other lines. Each has the fewest rolls or bills that fill its pile. A full pile has its usual number, unless the usual mix is worth more than the amount to leave. Then the largest pieces are cut back until it fits. The size of a roll and the order's cost are only tested.
- A cell holds the number that was read from its text, and refuses only text that can't be read. The reading itself is only tested.
- Typing in a cell, or adding to a list or removing from it, changes nothing else in the shift. A list's total is the one that the cash-up uses.
- A backup is only read if its shifts have different ids, and they and their counts are all in one currency. That a good one reads back is only tested.
- The two functions that delete a shift, or replace them all, run only after a yes. That they delete the right shifts, and that nothing else does, is only tested.

Apart from sharing out, the proofs cover calls that return, and don't say that one always does.

### Only tested

No proof reaches what the page draws, or which values a view passes to a rule. So page tests read back the three places, the warning that an amount can't be made, the clues, the change order and the history. Also only tested are what each coin and bill is worth, reading what's typed, when a shift counts as filled in, the wording of the clues, and saving.

The amounts and the mix are also compared with trying every possibility on small drawers, and sharing out is run on tills at the cells' limits. Reading an amount is compared with a list of the ways to write it. Most kinds of mistake are planted in a shift that balances, to see that they're found and corrected.

### Checked at run time

A count or an amount is checked against its limits when it's typed, and when it's read from storage or a backup.

## Where the brief was silent

- The envelope is filled before the drawer. If it can't be exact it's rounded up, and the page says what change the courier owes.
- Of two amounts that are equally near, the drawer gets the higher.
- An amount's cents follow a point or a comma, and its symbol goes at either end. Text that could be a slip, such as `12.505`, `0,500` or `12€50`, is refused.
- A shift's opening amount is fixed when the shift is added. If what was left is more than a cell can take, it's the amount that was meant to be left. If the shift before is changed later, a mismatch that would help explain a difference shows up as a clue.
- A pile is ordered when it's under two thirds of its usual number, or of as many as the amount to leave has room for. The order is paid for apart from the deposit.
- A shop has one currency. To change it, erase everything from the Backup dialog and start again.
- A backup leaves out saved shifts that can't be read. Restoring one erases them with the rest, and counts them in its warning.
- A cell takes up to 99,999 pieces, or 9,999,999.99.

## The code

Everything is in `site/src`, and a file's tests and styles are beside it. `proofs/found`, at the top, has the proofs that `stet prove` saved.

| Part | Files |
|-|-|
| Sharing out the cash | `money`, `cash`, `search` (with `proofs/search`), `split`, `mix` (with `proofs/mix`), `change_order` |
| Checking a shift | `shift`, `cash_up`, `mistakes`, `clues`, `explain`, `ledger` |
| Text in and out | `typed`, `field`, `tally`, `history`, `backup` |
| State | `book`, which starts with `example` |
| Views | `app`, and the rest |

The page uses Stet's look, icons, dialogs, toasts, tabs, tooltips and file button, and `extra/data_table` for the history. It leaves two parts:

- `extra/data_table/grid`, for the count. Its rows are records of one type and its columns are their fields, while here each column is a shift and the rows hold counts, amounts, lists and sums. It also keeps an edit only when the cell is left, and these totals follow each key.
- `extra/undo`. Only a correction can be undone, from its toast, so there's no history to keep.
