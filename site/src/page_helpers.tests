import test_tabs { BrowserTab, css, open_tab, wait }
import ./backup { write_backup }
import ./money { Piece }
import ./shift { Shift }
import ./trips { Trip }

// Starts a shop whose first column is "Shift 1". Today is Monday, March 1, unless the test sets the
// clock.
pub fn own_shop(currency: Str = "usd", opening: Str = "") -> BrowserTab {
  tab = open_tab("/")
  tab.click("Start my own till")
  tab.type("Currency", currency)
  tab.type("The drawer opens with", opening)
  tab.click("Start counting")
  tab
}

// A saved shop whose three shifts counted $20, $40 and $60. The last of them is open.
pub fn shop_with_three_shifts() -> BrowserTab {
  tab = own_shop()
  for number in 1..=3 {
    if number > 1 { tab.click("New shift") }
    tab.type("$20 bills, Shift {number}, Mon, Mar 1", "{number}")
  }

  tab
}

pub fn click_outside_dialog(tab: BrowserTab) {
  tab.point_at(css("dialog"), -20.0, -20.0)
  tab.pointer_down()
  tab.pointer_up()
}

// Types in the cells of the open shift, whatever its name and date.
pub fn fill_in_open_shift(tab: BrowserTab, cells: [(Str, Str)]) {
  for (row, text) in cells { enter(tab, css("td.open [aria-label^='{row},']"), row, text) }
}

// Types in the cells of one of March 1's shifts, which opens it.
pub fn fill_in(tab: BrowserTab, number: Int, cells: [(Str, Str)]) {
  for (row, text) in cells { enter(tab, "{row}, Shift {number}, Mon, Mar 1", row, text) }
}

// A list's row gets one more line.
fn enter(tab: BrowserTab, cell: Str, row: Str, text: Str) {
  if row is ("Parcel cash" | "Paid out" | "Card slips") {
    tab.click(cell)
    tab.type("Amount", text)
    tab.click("Done")
  } else {
    tab.type(cell, text)
  }
}

const usual_mix: List<(Str, Str)> = [
  ("$20 bills", "2"), ("$10 bills", "4"), ("$5 bills", "10"), ("$1 bills", "45"),
  ("25¢ coins", "60"), ("10¢ coins", "70"), ("5¢ coins", "50"), ("1¢ coins", "50"),
]

// Counts the usual mix, apart from what's in `cells`.
pub fn count_usual_mix(tab: BrowserTab, number: Int, cells: [(Str, Str)]) {
  fill_in(tab, number, usual_mix.filter(row => not cells.any(cell => cell.0 == row.0)) + cells)
}

// $130 of sales and a $70 parcel were all paid in $20 bills, so the envelope got $80.
pub fn shop_with_rounded_envelope() -> BrowserTab {
  tab = own_shop()
  fill_in(tab, 1, [("$20 bills", "20"), ("Register cash sales", "130"), ("Parcel cash", "70")])
  tab
}

// How many of a piece the page shows in the drawer, the bank bag and the envelope.
pub fn in_each_place(tab: BrowserTab, piece: Piece) -> List<Int> {
  [".drawer", ".bank", ".envelope"].map(place => {
    tab.texts(css("{place} li[aria-label$=' × {piece.title()}'] b")).sum(text => {
      text.replace("× ", "").to_int() else panic("that's not a count")
    })
  })
}

// Opens one of the lists in the example's last shift.
pub fn open_example_list(title: Str) -> BrowserTab {
  tab = open_tab("/")
  tab.click("{title}, Evening, Sun, Feb 28")
  tab
}

// Saves another "Name" or "Date" for the open shift.
pub fn edit_shift(tab: BrowserTab, field: Str, text: Str) {
  tab.click("Edit shift")
  tab.type(field, text)
  tab.click("Save")
}

// Where one of March 1's shifts is stored. The page only shows a shift's id inside those of its
// cells, and the first of them is "cell-ID-0".
pub fn file_of_shift(tab: BrowserTab, number: Int) -> Text {
  cell_id = tab.attribute("$100 bills, Shift {number}, Mon, Mar 1", "id")
  id = cell_id?.strip_prefix("cell-")?.strip_suffix("-0") else panic("that's the first cell")
  "shifts/{id}"
}

pub fn save_backup(tab: BrowserTab) -> Text {
  for button in ["Backup", "Save a backup", "Close"] { tab.click(button) }
  (tab.downloads().last() else panic("one was saved")).text()
}

// This leaves the question about restoring it unanswered.
pub fn choose_backup(tab: BrowserTab, backup: Str) {
  tab.add_file("backup.json", "application/json", backup.bytes)
  tab.click("Backup")
  tab.type(css("input[type=file]"), "backup.json")
}

pub fn restore_backup(tab: BrowserTab, backup: Str) {
  choose_backup(tab, backup)
  for button in ["Restore", "Close"] { tab.click(button) }
}

pub fn restore(tab: BrowserTab, shifts: List<Shift>, trips: List<Trip> = []) {
  restore_backup(tab, write_backup(shifts, trips: trips))
}

// A second tab, which has only what has been saved.
pub fn new_tab() -> BrowserTab {
  wait(1s)
  open_tab("/")
}
