import icons { Icon }
import widgets/toasts
import ./book
import ./closing { is_list_locked }
import ./line_move { LineMove, Refusal, Side }
import ./shift { Shift }
import ./shop
import ./tally { Tally }
import ./wording { bag_is_covered, title_of }

// Moves the line at `at` to `neighbor`, which is the shift on that side.
pub view MoveButton(shift: Shift, tally: Tally, at: Size, side: Side, neighbor: Shift?) {
  live can_move = neighbor is some(other)
    and not is_list_locked(tally, shift, shop.trips)
    and not is_list_locked(tally, other, shop.trips)

  <button
    class="icon ghost small"
    aria-label="Move {tally.noun} {at + 1} to the shift {side.name}"
    data-tip={tip(tally, side, neighbor)}
    disabled={not @can_move}
    on.click={if neighbor is some(other) { move_line(LineMove(tally, shift, at, other), other) }}
  >
    <Icon name={if side == :before { icons.arrow_left } else { icons.arrow_right }}/>
  </button>
}

fn tip(tally: Tally, side: Side, neighbor: Shift?) -> Text {
  other = neighbor else return "There's no shift {side.name} this one"
  if is_list_locked(tally, other, shop.trips) {
    "{title_of(other)} is closed, since {bag_is_covered}"
  } else {
    "Move to {title_of(other)}"
  }
}

// Each move's message replaces the last, since a pile of them would cover the list on a phone.
action move_line(move: LineMove, to: Shift) {
  restart if running

  book.move_line(move) catch refusal {
    toasts.show("{reason_for(refusal)}, so that wasn't moved.", kind: :warning)
    return
  }

  if await toasts.show_with_button("Moved {describe(move, to)} to {title_of(to)}.", "Undo") {
    book.move_line(move.reversed()) catch refusal {
      toasts.show("{reason_for(refusal)} since, so that wasn't undone.", kind: :warning)
    }
  }
}

// Such as "the $15.00 payout “Milk”".
fn describe(move: LineMove, to: Shift) -> Text {
  line = move.line()
  amount = to.currency.show(line.amount.abs())
  if line.amount < 0 { return "the {amount} refund" }
  name = if line.label.is_empty() { "" } else { " “{line.label}”" }
  "the {amount} {move.tally.noun}{name}"
}

table reason_for(refusal: Refusal) -> Str {
  :changed => "One of the two lists has changed"
  :closed  => "A trip to the bank has closed one of the two shifts"
}
