// The production line of the imaginary plants. Nothing here calls the library's arithmetic.
import ./process { Millionths, Step, Usage }

// Scrap is for each hundred good pieces, and time is in hours for each ten thousand that enter. A
// setup's time is in hours.
pub data Line { scrap: [Int; 3] = [12; 3], time: [Int; 3] = [100; 3], setup: [Int; 3] = [100; 3] }

// Each step has its own number of setups in a batch.
const setups_in_a_batch = [71, 131, 37]

// Every step adds 0.50 of material to a piece, and a machine hour costs 60.00.
pub fn steps() -> List<Step> {
  List.filled_by(3, at => Step { name: "{at}", material_price: 0.5, machine_hour_price: 60 })
}

// Returns what it costs to finish this many million good pieces, in this many batches.
pub fn Line.cost(self, millions: Int, batches: Int = 0) -> F64 {
  var pieces = F64(millions) * 1e6, cost = 0.0
  for step in reverse 0..3 {
    pieces += pieces * F64(@scrap[step]) / 100.0
    cost += pieces * (0.5 + 60.0 * F64(@time[step]) / 10_000.0)
    cost += 60.0 * F64(batches * setups_in_a_batch[step] * @setup[step])
  }

  cost
}

// Returns each step's figures for that many. Without batches, it has none for setups.
pub fn Line.usage(self, millions: Int, batches: Int? = none) -> Map<Text, Usage> {
  var usage = Map<Text, Usage>(), pieces = millions * 1_000_000
  for step in reverse 0..3 {
    scrapped = pieces * @scrap[step] / 100
    pieces += scrapped
    setups = batches.map(count => count * setups_in_a_batch[step])
    usage["{step}"] = Usage {
      scrapped,
      machine_hours: Millionths.units(pieces * @time[step] * 100),
      setups,
      setup_hours: setups.map(count => Millionths(count * @setup[step])),
    }
  }

  usage
}
