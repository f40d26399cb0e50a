// The grid, which has a column for each shift and a row for each coin and bill.
import icons { Icon }
import ./book
import ./cash_up { Figures, figures_of }
import ./cell { Cell }
import ./field { Field }
import ./money { Piece, digits }
import ./piece_view { PieceView }
import ./shift { Shift }
import ./shift_details { EditShiftButton }
import ./tally { Tally }
import ./tally_cell { TallyCell }
import ./wording { day_of, title_of, tone_of }

const most_columns = 3

data Column { key id: Text, shift: Shift, figures: Figures, is_open: Bool }

// The columns only move when they have to, so clicking in one doesn't slide it from under the
// pointer.
var last_first = 0

live first = @last_first
  .clamp(book.open_at - most_columns + 1, book.open_at)
  .clamp(0, max(0, book.shifts.size - most_columns))

live columns = book.shifts[@first..min(@first + most_columns, book.shifts.size)].map(
  shift => Column {
    id: shift.id,
    shift,
    figures: figures_of(shift),
    is_open: shift.id == book.open_shift.id,
  }
)

task remember_first {
  restart on @first

  @last_first = @first
}

pub view Grid() {
  live pieces = book.open_shift.currency.pieces()

  <table class="sheet" aria-label="Count by shift">
    <thead>
      <tr>
        <td><Paging/></td>
        for column in @columns { <Heading column={column}/> }
      </tr>
    </thead>
    <tbody>
      for row, piece in @pieces key piece.name { <PieceRow piece={piece} row={row}/> }
      <tr class="sum counted">
        <th scope="row">"Counted"</th>
        for column in @columns {
          <td class.open={column.is_open}>{digits(column.figures.counted)}</td>
        }
      </tr>
    </tbody>
    <Paperwork first_row={@pieces.size}/>
  </table>
}

// The rows below the count. Those that take the focus are numbered on from `first_row`.
view Paperwork(first_row: Int) {
  <tbody>
    <FieldRow field={:opening} row={first_row}/>
    <FieldRow field={:register_cash} row={first_row + 1} sign="+"/>
    <TallyRow tally={:parcels} row={first_row + 2} sign="+"/>
    <TallyRow tally={:payouts} row={first_row + 3} sign="−"/>
    <FieldRow field={:from_courier} row={first_row + 4} sign="+"/>
    <FieldRow field={:to_courier} row={first_row + 5} sign="−"/>
    <tr class="change">
      <th scope="row"><i>"+"</i>"Change put in"</th>
      for column in @columns {
        <td class.open={column.is_open}>{digits(column.shift.change_put_in)}</td>
      }
    </tr>
    <tr class="expected">
      <th scope="row"><i>"="</i>"Should be there"</th>
      for column in @columns {
        <td class.open={column.is_open}>{digits(column.figures.expected)}</td>
      }
    </tr>
    <tr class="sum cash-difference">
      <th scope="row">"Cash difference"</th>
      for column in @columns {
        <Difference column={column} cents={column.figures.cash_difference}/>
      }
    </tr>
  </tbody>
  <tbody>
    <FieldRow field={:register_card} row={first_row + 6}/>
    <TallyRow tally={:slips} row={first_row + 7}/>
    <tr class="sum card-difference">
      <th scope="row">"Card difference"</th>
      for column in @columns {
        <Difference column={column} cents={column.figures.card_difference}/>
      }
    </tr>
  </tbody>
  <tbody><FieldRow field={:to_leave} row={first_row + 8}/></tbody>
}

view Paging() {
  fn step(by: Int) {
    if book.shifts.get(book.open_at + by) is some(shift) { book.open(shift.id) }
  }

  <div class="paging">
    <button
      class="icon small"
      aria-label="Earlier shift"
      disabled={book.open_at == 0}
      on.click={step(-1)}
    >
      <Icon name={icons.chevron_left}/>
    </button>
    <button
      class="icon small"
      aria-label="Later shift"
      disabled={book.open_at == book.shifts.size - 1}
      on.click={step(1)}
    >
      <Icon name={icons.chevron_right}/>
    </button>
    <EditShiftButton shift={book.open_shift}/>
  </div>
}

view Heading(column: Column) {
  <th scope="col" class.open={column.is_open}>
    <button
      class="plain"
      aria-label="Open {title_of(column.shift)}"
      aria-pressed={column.is_open}
      on.click={book.open(column.id)}
    >
      <small>{day_of(column.shift)}</small>
      <span>
        if book.is_closed(column.shift) { <Icon name={icons.lock}/> }
        {column.shift.name}
      </span>
    </button>
  </th>
}

view PieceRow(piece: Piece, row: Int) {
  <tr>
    <th scope="row">
      <div class="piece"><span><PieceView piece={piece}/></span>{piece.plural()}</div>
    </th>
    for column in @columns {
      count = column.shift.count_of(piece)
      <td class.open={column.is_open}>
        <div class="count">
          <Cell shift={column.shift} field={:count(piece)} row={row} is_open={column.is_open}/>
          <small>
            if count > 0 { {digits(count * piece.face)} }
          </small>
        </div>
      </td>
    }
  </tr>
}

view FieldRow(field: Field, row: Int, sign: Str = "") {
  <tr>
    <th scope="row">
      if sign != "" { <i>{sign}</i> } {field.title()}
    </th>
    for column in @columns {
      <td class="entry" class.open={column.is_open}>
        <Cell shift={column.shift} field={field} row={row} is_open={column.is_open}/>
      </td>
    }
  </tr>
}

view TallyRow(tally: Tally, row: Int, sign: Str = "") {
  <tr>
    <th scope="row">
      if sign != "" { <i>{sign}</i> } {tally.title}
    </th>
    for column in @columns {
      <td class="entry" class.open={column.is_open}>
        <TallyCell shift={column.shift} tally={tally} row={row} is_open={column.is_open}/>
      </td>
    }
  </tr>
}

view Difference(column: Column, cents: Int) {
  <td class.open={column.is_open}>
    if column.shift.can_be_checked() {
      <span class={tone_of(cents)}>{column.shift.currency.show_difference(cents)}</span>
    } else {
      <span class="muted">"–"</span>
    }
  </td>
}
