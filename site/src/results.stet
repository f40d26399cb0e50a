// Everything that the page works out for the open shift.
import ./book
import ./cash_up { share_out }
import ./closed_note { ClosedNote }
import ./order_slip { OrderSlip }
import ./places { BankBag, Drawer, Envelope, UsualDrawer }
import ./shift { Shift }
import ./verdict { Verdict }

pub view Results(shift: Shift, on.bank) {
  live shares = share_out(shift)

  <div class="results">
    if book.is_closed(shift) {
      <ClosedNote what="count, parcels, amount to leave and usual mix"/>
    }
    <Verdict shift={shift}/>
    if shift.is_counted() {
      <Drawer shift={shift} shares={@shares}/>
      <div class="pair">
        <BankBag shift={shift} shares={@shares}/>
        <Envelope shift={shift} shares={@shares} debt={book.owed}/>
      </div>
      <OrderSlip shift={shift} shares={@shares} on.bank={on.bank()}/>
    } else {
      <UsualDrawer shift={shift}/>
    }
  </div>
}
