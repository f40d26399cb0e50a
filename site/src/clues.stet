// Looks for mistakes that would explain a shift's differences. It lists every mistake that could
// have been made, and keeps those whose effect matches.
import ./cash_up { Figures }
import ./mistakes { Effect, Mistake }
import ./shift { Shift }

// What's known of the shifts on either side. Each is none if there's no such shift, or if it isn't
// filled in yet, though `left_before` only needs a count.
pub data Neighbors {
  left_before: Int? = none,
  previous_difference: Int? = none,
  next_difference: Int? = none,
  previous_card_difference: Int? = none,
  next_card_difference: Int? = none,
}

// `unexplained` is the cash difference that the mistake doesn't account for.
pub data Clue { mistake: Mistake, unexplained: Int }

// The claims put an opposite difference among this many clues. Only a wrong key, the courier and
// the opening amount can come ahead of those from the two sides.
const leading_clues = 5

// The clues with the strongest evidence come first. `unsettled` is what the courier owes from all
// the earlier shifts, after any settling up that this one records.
pub fn clues_for(
  shift: Shift,
  figures: Figures,
  neighbors: Neighbors,
  unsettled: Int,
) -> List<Clue> {
  claim every clue in result { is_honest(clue, figures) }
  claim every clue in result { is_true_to(clue.mistake, neighbors) }
  claim every clue in result { has_amount_due(clue.mistake, shift, unsettled) }
  claim if cancel_out(figures) and figures.card_difference > 0 {
    is_in_first(1, result, :card_rung_as_cash(figures.card_difference))
  }

  claim if cancel_out(figures) and figures.cash_difference > 0 {
    is_in_first(1, result, :cash_rung_as_card(figures.cash_difference))
  }

  claim if figures.cash_difference != 0 and neighbors.next_difference == -figures.cash_difference {
    is_in_first(leading_clues, result, :opposite_next(-figures.cash_difference))
  }

  claim if figures.cash_difference != 0
      and neighbors.previous_difference == -figures.cash_difference {
    is_in_first(leading_clues, result, :opposite_previous(-figures.cash_difference))
  }

  claim if figures.cash_difference != 0 and unsettled == figures.cash_difference {
    is_in_first(
      if figures.card_difference == 0 { 1 } else { 2 },
      result,
      :settled_with_courier(figures.cash_difference),
    )
  }

  claim if shift.change_put_in > 0 and shift.change_put_in == -figures.cash_difference {
    is_in_first(result.size, result, :change_left_out(shift.change_put_in))
  }

  claim every at, mistake in mixed_slips(figures, neighbors) {
    is_in_first(if figures.cash_difference == 0 { at + 1 } else { result.size }, result, mistake)
  }

  suspects = suspects_for(shift, figures, neighbors, unsettled)
  matches = matching(suspects, figures)
  clues = strongest(matches, figures)

  // The clues that are promised match exactly, so none is dropped or moves down the list.
  prove every at, mistake in suspects {
    if is_exact_match(mistake, figures) { is_in_first(at + 1, clues, mistake) }
  }

  clues + matching(guesses(shift, figures, clues), figures)
}

// One of the first `count` clues names this mistake, and leaves no cash unexplained.
pub spec fn is_in_first(count: Int, clues: [Clue], mistake: Mistake) -> Bool {
  any at, clue in clues { at < count and clue == Clue { mistake, unexplained: 0 } }
}

// What a mistake says about the shifts on either side is so.
pub spec fn is_true_to(mistake: Mistake, neighbors: Neighbors) -> Bool {
  match mistake {
    :opposite_next(difference) => neighbors.next_difference == difference
    :opposite_previous(difference) => neighbors.previous_difference == difference
    :slip_mixed_with_next(difference) => neighbors.next_card_difference == difference
    :slip_mixed_with_previous(difference) => neighbors.previous_card_difference == difference
    :wrong_opening(_, left) => neighbors.left_before == left
    else => true
  }
}

// A mistake about the courier, or about the change, is for just the amount that was due.
pub spec fn has_amount_due(mistake: Mistake, shift: Shift, unsettled: Int) -> Bool {
  match mistake {
    :settled_with_courier(amount) => amount == unsettled
    :change_left_out(amount) => amount == shift.change_put_in
    else => true
  }
}

fn suspects_for(
  shift: Shift,
  figures: Figures,
  neighbors: Neighbors,
  unsettled: Int,
) -> List<Mistake> {
  claim every mistake in result { is_true_to(mistake, neighbors) }
  claim every mistake in result { has_amount_due(mistake, shift, unsettled) }
  claim if cancel_out(figures) and figures.card_difference > 0 {
    result.size > 0 and result[0] == :card_rung_as_cash(figures.card_difference)
  }

  claim if cancel_out(figures) and figures.cash_difference > 0 {
    result.size > 0 and result[0] == :cash_rung_as_card(figures.cash_difference)
  }

  claim if figures.cash_difference != 0 and neighbors.next_difference is some(next) {
    any at, mistake in result { at < leading_clues and mistake == :opposite_next(next) }
  }

  claim if figures.cash_difference != 0 and neighbors.previous_difference is some(previous) {
    any at, mistake in result {
      at < leading_clues and mistake == :opposite_previous(previous)
    }
  }

  claim if figures.cash_difference != 0 {
    any at, mistake in result {
      at < (if figures.card_difference == 0 { 1 } else { 2 })
        and mistake == :settled_with_courier(unsettled)
    }
  }

  claim if figures.cash_difference != 0 { result.has(:change_left_out(shift.change_put_in)) }

  claim every place, slip in mixed_slips(figures, neighbors) {
    any at, mistake in result {
      at < (if figures.cash_difference == 0 { place + 1 } else { result.size }) and mistake == slip
    }
  }

  var suspects = List<Mistake>()
  if figures.cash_difference != 0 {
    suspects = wrong_keys(shift, figures)
    suspects.push(:settled_with_courier(unsettled))
    suspects += handovers(shift, neighbors)
    suspects.push(:change_left_out(shift.change_put_in))
  }

  suspects + mixed_slips(figures, neighbors) + paperwork(shift) + typing_slips(shift)
}

fn Clue.settles_cash(self) -> Bool { @mistake.effect().cash != 0 and @unexplained == 0 }

// These are always shown, however many other clues there are.
pub fn Clue.is_promised(self) -> Bool {
  @unexplained == 0
    and @mistake is (:card_rung_as_cash(_)
      | :cash_rung_as_card(_)
      | :settled_with_courier(_)
      | :change_left_out(_)
      | :opposite_next(_)
      | :opposite_previous(_)
      | :slip_mixed_with_next(_)
      | :slip_mixed_with_previous(_))
}

// Drops the clues that would only distract from a better one.
fn strongest(clues: [Clue], figures: Figures) -> List<Clue> {
  claim every clue in result { clues.has(clue) }
  claim every at, clue in clues {
    if clue.settles_cash() or clue.is_promised() { is_in_first(at + 1, result, clue.mistake) }
  }

  // One mistake that explains both differences is likelier than two that happen to cancel out.
  both = Effect { cash: figures.cash_difference, card: figures.card_difference }
  if both.cash != 0 and clues.any(clue => clue.mistake.effect() == both) {
    proof filter_moves_up(clues, clue => clue.settles_cash() or clue.is_promised())
    return clues.filter(clue => clue.settles_cash() or clue.is_promised())
  }

  has_exact = clues.any(clue => clue.settles_cash())
  proof filter_moves_up(
    clues,
    clue => not has_exact or clue.unexplained == 0 or clue.mistake.effect().card != 0,
  )
  clues.filter(clue => not has_exact or clue.unexplained == 0 or clue.mistake.effect().card != 0)
}

// Many differences could be a miscount or a lost slip, so those only fill the gaps that `clues`
// leave.
fn guesses(shift: Shift, figures: Figures, clues: [Clue]) -> List<Mistake> {
  claim every mistake in result {
    mistake is (:miscounted(_, _) | :wrong_pile(_, _) | :slip_missing(_))
  }

  var suspects = List<Mistake>()
  if not clues.any(clue => clue.settles_cash()) { suspects += miscounts(shift) }
  if figures.card_difference < 0 and not clues.any(clue => clue.mistake.effect().card != 0) {
    suspects.push(:slip_missing(-figures.card_difference))
  }

  suspects
}

// A clue accounts for all of the card difference or leaves it alone, and likewise shrinks the cash
// difference or leaves it alone. It does at least one, and owns up to the cash that remains.
// Settling up, and change that was left out, are only suspected when none does.
pub spec fn is_honest(clue: Clue, figures: Figures) -> Bool {
  effect = clue.mistake.effect()
  (effect.cash != 0 or effect.card != 0)
    and (clue.mistake is not (:settled_with_courier(_) | :change_left_out(_))
      or clue.unexplained == 0)
    and (effect.card == 0 or effect.card == figures.card_difference)
    and (effect.cash == 0
      or (clue.unexplained == figures.cash_difference - effect.cash
        and clue.unexplained.abs() < figures.cash_difference.abs()))
}

// The mistake explains all of the cash, or is a slip in the wrong pile that explains the cards.
spec fn is_exact_match(mistake: Mistake, figures: Figures) -> Bool {
  effect = mistake.effect()
  if mistake.is_mixed_slip() {
    return effect.card == figures.card_difference and effect.card != 0
  }

  effect.cash == figures.cash_difference
    and effect.cash != 0
    and (effect.card == 0 or effect.card == figures.card_difference)
}

fn matching(suspects: [Mistake], figures: Figures) -> List<Clue> {
  claim every clue in result { is_honest(clue, figures) and suspects.has(clue.mistake) }
  claim every at, mistake in suspects {
    if is_exact_match(mistake, figures) { is_in_first(at + 1, result, mistake) }
  }

  suspects.filter_map(mistake => clue_from(mistake, figures))
}

fn clue_from(mistake: Mistake, figures: Figures) -> Clue? {
  effect = mistake.effect()
  if effect.card != 0 and effect.card != figures.card_difference { return none }
  if effect.cash == 0 {
    return if effect.card == 0 { none } else { Clue { mistake, unexplained: 0 } }
  }

  unexplained = figures.cash_difference - effect.cash
  size = figures.cash_difference.abs()
  is_close_enough = match mistake {
    // These have evidence of their own, so it's enough that they make the difference smaller.
    :card_rung_as_cash(_) | :cash_rung_as_card(_) | :wrong_opening(_, _) => unexplained.abs() < size
    :opposite_next(_) | :opposite_previous(_) => unexplained.abs() * 10 <= size
    else => unexplained == 0
  }

  if is_close_enough { Clue { mistake, unexplained } } else { none }
}

// A sale is unlikely to have been rung up on a key if it's more than that key's total. But refunds
// come off the totals, so an exact match is always suspected.
fn wrong_keys(shift: Shift, figures: Figures) -> List<Mistake> {
  extra = figures.card_difference
  if extra > 0 and (cancel_out(figures) or extra <= (shift.register_cash else 0)) {
    return [:card_rung_as_cash(extra)]
  }

  if extra < 0 and (cancel_out(figures) or -extra <= (shift.register_card else 0)) {
    return [:cash_rung_as_card(-extra)]
  }

  []
}

fn cancel_out(figures: Figures) -> Bool { figures.card_difference == -figures.cash_difference }

// Mistakes in passing the drawer from one shift to the next.
fn handovers(shift: Shift, neighbors: Neighbors) -> List<Mistake> {
  var suspects = List<Mistake>()
  if neighbors.left_before is some(left) { suspects.push(:wrong_opening(shift.opening, left)) }
  if neighbors.next_difference is some(next) { suspects.push(:opposite_next(next)) }
  if neighbors.previous_difference is some(previous) { suspects.push(:opposite_previous(previous)) }
  suspects
}

fn mixed_slips(figures: Figures, neighbors: Neighbors) -> List<Mistake> {
  opposite = -figures.card_difference
  if opposite == 0 { return [] }

  var suspects = List<Mistake>()
  if neighbors.next_card_difference == opposite { suspects.push(:slip_mixed_with_next(opposite)) }
  if neighbors.previous_card_difference == opposite {
    suspects.push(:slip_mixed_with_previous(opposite))
  }

  suspects
}

// Equal amounts would give the same clue twice, so only the first of them is listed.
fn paperwork(shift: Shift) -> List<Mistake> {
  var suspects = List<Mistake>()
  for at, parcel in shift.parcels {
    is_first = not shift.parcels[..at].any(other => other.amount == parcel.amount)
    if is_first and parcel.amount <= (shift.register_cash else 0) {
      suspects.push(:parcel_rung_as_sale(parcel))
    }
  }

  for at, payout in shift.payouts {
    is_first = not shift.payouts[..at].any(other => other.amount == payout.amount)
    if is_first { suspects.push(:payout_not_taken(payout)) }
  }

  for slip in Set.of(shift.slips) {
    is_repeated = shift.slips.count(other => other == slip) > 1
    suspects.push(if is_repeated { :slip_entered_twice(slip) } else { :slip_not_rung(slip) })
  }

  suspects
}

fn typing_slips(shift: Shift) -> List<Mistake> {
  (cash, card) = (shift.register_cash else 0, shift.register_card else 0)
  with_digits_swapped(cash).map(meant => Mistake.cash_digits_swapped(cash, meant))
    + with_digits_swapped(card).map(meant => Mistake.card_digits_swapped(card, meant))
}

// What a number becomes when any two of its neighboring digits change places.
fn with_digits_swapped(number: Int) -> List<Int> {
  var numbers = List<Int>(), place = 1
  while place * 10 <= number {
    (high, low) = (number / (place * 10) % 10, number / place % 10)
    if high != low { numbers.push(number + (low - high) * 9 * place) }
    place *= 10
  }

  numbers
}

fn miscounts(shift: Shift) -> List<Mistake> {
  // Coins and bills that the shop seldom sees make poor suspects.
  pieces = shift.currency.pieces()
    .filter(piece => shift.count_of(piece) > 0 or (shift.usual.get(piece) else 0) > 0)
  var suspects = List<Mistake>()
  for piece in pieces {
    for size in Set.of([1, Int(piece.pack_size())]) {
      suspects.push(:miscounted(piece, -size))
      if shift.count_of(piece) >= size { suspects.push(:miscounted(piece, size)) }
    }
  }

  bills = pieces.filter(piece => piece.is_bill())
  for counted_as in bills.filter(bill => shift.count_of(bill) > 0) {
    suspects += bills.map(bill => Mistake.wrong_pile(bill, counted_as))
  }

  suspects
}

proof fn filter_moves_up(clues: [Clue], is_kept: fn(Clue) -> Bool) {
  claim every at, clue in clues {
    if is_kept(clue) {
      any place, kept in clues.filter(is_kept) { place <= at and kept == clue }
    }
  }

  if clues.size > 0 { filter_moves_up(clues[..clues.size - 1], is_kept) }
}
