// The production line of the imaginary plants. Nothing here calls the library's arithmetic.
import ./process { Millionths, Step, Usage }

// Scrap is for each hundred good pieces, and time is in hours for each ten thousand that enter.
pub data Line { scrap: [Int; 3] = [12; 3], time: [Int; 3] = [100; 3] }

// Every step adds 0.50 of material to a piece, and a machine hour costs 60.00.
pub fn steps() -> List<Step> {
  List.filled_by(3, at => Step { name: "{at}", material_price: 0.5, machine_hour_price: 60 })
}

// Returns what it costs to finish this many million good pieces.
pub fn Line.cost(self, millions: Int) -> F64 {
  var pieces = F64(millions) * 1e6, cost = 0.0
  for step in reverse 0..3 {
    pieces += pieces * F64(@scrap[step]) / 100.0
    cost += pieces * (0.5 + 60.0 * F64(@time[step]) / 10_000.0)
  }

  cost
}

// Returns each step's scrap and machine time for that many.
pub fn Line.usage(self, millions: Int) -> Map<Text, Usage> {
  var usage = Map<Text, Usage>(), pieces = millions * 1_000_000
  for step in reverse 0..3 {
    scrapped = pieces * @scrap[step] / 100
    pieces += scrapped
    usage["{step}"] = Usage {
      scrapped,
      machine_hours: Millionths.units(pieces * @time[step] * 100),
    }
  }

  usage
}
