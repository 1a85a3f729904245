// What the tests of overlap.stet share.
import ./money { Money }
import ./overlap { Comparison, Effect }
import ./process { Step }

// The steps of the lines that are drawn. They add no material, and an hour costs 1.00.
pub const three_steps: List<Step> =
  List.filled_by(3, at => Step { name: "{at}", machine_hour_price: 1 })

pub fn savings(comparison: Comparison, ideas: [Effect]) -> List<Money> {
  comparison.separate(ideas).turns.map(turn => turn.saving)
}
