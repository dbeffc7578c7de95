// Lemmas that carry the totals' accuracy over to the figures.
part of buzen

proof fn pace_is_accurate(totals: Totals, fleet: Int, pace: Rational) {
  require 1 <= fleet < totals.by_fleet.size

  spec exact = totals.exact
  spec total = totals.by_fleet[fleet].value()
  spec fewer = totals.by_fleet[fleet - 1].value()
  spec error = roundings(exact, fleet) + roundings(exact, fleet - 1)

  require pace.is_same_as(total.over(fewer))

  claim pace.is_within(2 * roundings(exact, fleet), exact.seconds_between_orders(fleet))
  claim pace.numerator > 0

  model.totals_give_the_pace(exact, fleet)
  exact_pace = exact.total(fleet).over(exact.total(fleet - 1))
  rational.error_of_quotient(
    total,
    roundings(exact, fleet),
    exact.total(fleet),
    fewer,
    roundings(exact, fleet - 1),
    exact.total(fleet - 1),
  )
  rational.errors_add_up(pace, 0, total.over(fewer), error, exact_pace)
  rational.errors_add_up(pace, error, exact_pace, 3, exact.seconds_between_orders(fleet))
}
