// Why rounding two amounts to cents moves their difference by no more than a cent.
part of fraction

pub proof fn rounded_difference(
  a: Fraction,
  b: Fraction,
  exact: Fraction,
  short: Fraction,
  a_cents: Int,
  b_cents: Int,
) {
  require a.rounds_to(a_cents, 100) and b.rounds_to(b_cents, 100)
  require exact.top() * a.bottom() * b.bottom()
    == (a.top() * b.bottom() - b.top() * a.bottom()) * exact.bottom()
  require exact.rounds_to(short.top(), short_units_in_one)

  claim (short.top() - (a_cents - b_cents) * short_units_in_a_cent).abs() <= short_units_in_a_cent

  both = a.bottom() * b.bottom()
  a_error = a_cents * a.bottom() - 100 * a.top()
  b_error = b_cents * b.bottom() - 100 * b.top()
  error = (a_cents - b_cents) * exact.bottom() - 100 * exact.top()
  prove both > 0
  prove -both <= 2 * a_error * b.bottom() <= both
  prove -both <= 2 * b_error * a.bottom() <= both
  spread = a_error * b.bottom() - b_error * a.bottom()

  // The difference's error is the difference of the two errors, each at most half a cent.
  prove error * both == spread * exact.bottom()
  prove -both * exact.bottom() <= spread * exact.bottom() <= both * exact.bottom()
  prove -exact.bottom() <= error <= exact.bottom()
  gap = short.top() - (a_cents - b_cents) * short_units_in_a_cent
  prove -(short_units_in_a_cent + 1) * exact.bottom()
    < gap * exact.bottom()
    < (short_units_in_a_cent + 1) * exact.bottom()
}
