import icons { Icon }
import ./money { Currency }

// Says what the courier owes, or is owed, unless that's nothing.
pub view Debt(owed: Int, currency: Currency) {
  if owed != 0 {
    <p class="debt">
      <Icon name={icons.truck}/>
      if owed > 0 {
        "The courier owes you {currency.show(owed)}."
      } else {
        "You owe the courier {currency.show(-owed)}."
      }
    </p>
  }
}
