// Why a settlement that follows the rule costs a team nothing for low output.
part of settlement

proof fn rule_protects_low_output(
  settlement: Settlement,
  scale: Scale,
  advance: Amount,
  year: Performance,
  trial: Trial,
  with_missing_pieces: Money?,
) {
  require settlement.follows_the_rule(scale, advance, year, trial, with_missing_pieces)

  claim settlement.protects_low_output(scale, advance, year, trial)

  saving_more_never_earns_less(scale)
}
