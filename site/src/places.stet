// Shows what goes in the drawer, the bank bag and the parcel envelope.
import icons { Icon }
import ./cash { Pile, Share, piles_in, worth_in }
import ./mix_dialog { UsualMixButton }
import ./money { digits }
import ./piece_view { PieceView }
import ./shift { Shift }
import ./tally { Tally }

// A stack is drawn up to this high, however many are in it.
const tallest_stack = 9

pub view Drawer(shift: Shift, shares: List<Share>) {
  live left = worth_in(shares, :drawer)

  // A kind that the shop doesn't usually keep has no compartment until it's needed.
  live piles = piles_in(shares, :drawer)
    .filter(pile => pile.count > 0 or (shift.usual.get(pile.piece) else 0) > 0)

  <section class="panel drawer" aria-label="Drawer">
    <header>
      <h2><Icon name={icons.inbox}/>"Leave in the drawer"</h2>
      <UsualMixButton shift={shift}/>
      <strong>{shift.currency.show(@left)}</strong>
    </header>
    if @left != shift.to_leave {
      <p class="alert warning">
        "{shift.currency.show(shift.to_leave)} can't be made from what's there"
        if worth_in(shares, :envelope) > 0 { " once the parcel envelope is filled" }
        ". The nearest is {shift.currency.show(@left)}, which is {shift.currency.show_difference(@left - shift.to_leave)}."
      </p>
    }
    <Tray piles={@piles}/>
  </section>
}

// Stands in for the drawer until there's a count.
pub view UsualDrawer(shift: Shift) {
  live piles =
    shift.currency.pieces().filter_map(piece => Pile { piece, count: try shift.usual.get(piece) })

  <section class="panel usual" aria-label="Usual drawer">
    <header>
      <h2><Icon name={icons.inbox}/>"What you like to open with"</h2>
      <UsualMixButton shift={shift}/>
    </header>
    <Tray piles={@piles}/>
    <p class="muted">
      "As you count, the page picks a mix like this that comes to {shift.currency.show(shift.to_leave)}, sets the parcel money aside and bags the rest."
    </p>
  </section>
}

view Tray(piles: List<Pile>) {
  <div class="tray">
    <ul>
      for pile in piles.filter(it => it.piece.is_bill()) key pile.piece.name {
        <Compartment pile={pile}/>
      }
    </ul>
    <ul>
      for pile in piles.filter(it => not it.piece.is_bill()) key pile.piece.name {
        <Compartment pile={pile}/>
      }
    </ul>
  </div>
}

view Compartment(pile: Pile) {
  <li class.is-empty={pile.count == 0} aria-label={describe(pile)}>
    <div class="heap">
      for level in 0..stack_height(pile) {
        <span style.translate="0 {-2 * level}px"><PieceView piece={pile.piece}/></span>
      }
    </div>
    <b>"× {pile.count}"</b>
  </li>
}

// An empty compartment still shows one faint piece, to say what it's for.
fn stack_height(pile: Pile) -> Int {
  (if pile.piece.is_bill() { pile.count } else { pile.count.ceil_div(8) }).clamp(1, tallest_stack)
}

fn describe(pile: Pile) -> Text { "{pile.count} × {pile.piece.title()}" }

pub view BankBag(shift: Shift, shares: List<Share>) {
  <section class="panel bank" aria-label="Bank bag">
    <header>
      <h2><Icon name={icons.landmark}/>"Bank bag"</h2>
      <strong>{shift.currency.show(worth_in(shares, :bank))}</strong>
    </header>
    <Contents piles={piles_in(shares, :bank)} empty="There's nothing left to bank."/>
  </section>
}

// `debt` is all that the courier owes, with this envelope.
pub view Envelope(shift: Shift, shares: List<Share>, debt: Int) {
  live sealed = worth_in(shares, :envelope)
  live parcels = Tally.parcels.total(shift)

  <section class="panel envelope" aria-label="Parcel envelope">
    <header>
      <h2><Icon name={icons.package}/>"Parcel envelope"</h2>
      <strong>{shift.currency.show(@sealed)}</strong>
    </header>
    if @sealed > @parcels {
      <p class="alert warning">
        "{shift.currency.show(@parcels)} can't be made exactly, so "
        if debt == @sealed - @parcels {
          "the courier owes you {shift.currency.show(debt)} in change."
        } else {
          "this has {shift.currency.show(@sealed - @parcels)} extra."
        }
      </p>
    } else if @sealed < @parcels {
      <p class="alert danger">
        "Even with all the cash, this is {shift.currency.show(@parcels - @sealed)} less than the {shift.currency.show(@parcels)} collected for parcels."
      </p>
    }
    <Contents
      piles={piles_in(shares, :envelope)}
      empty={
        if @parcels == 0 {
          "There were no parcels on this shift."
        } else {
          "There's no cash to put in it."
        }
      }
    />
  </section>
}

view Contents(piles: List<Pile>, empty: Str) {
  live present = piles.filter(pile => pile.count > 0)

  if @present.is_empty() {
    <p class="muted">{empty}</p>
  } else {
    <ul class="contents">
      for pile in @present key pile.piece.name {
        <li aria-label={describe(pile)}>
          <span><PieceView piece={pile.piece}/></span>
          <b>"× {pile.count}"</b>
          <small>{digits(pile.worth())}</small>
        </li>
      }
    </ul>
  }
}
