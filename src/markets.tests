// Makes up logs in which units wait in stock. Each week's sales wear and fail by themselves, and
// the program is only told what the hotline would know.
import random
import ./calls { Call, Failure }
import ./grid { Cell, Units }
import ./planted { World }
import ./report { Report }
import ./sales { Sale }
import ./weeks { Week }

pub type Selling =
  | at_once
  | steadily     // a fifth of the stock each week
  | unevenly     // each batch at its own speed
  | in_season    // mostly in every other quarter
  | in_a_rush    // next to nothing until week 12
  | after_waits  // each batch all at once, after its own wait
  | late_run     // within a few weeks, but batches 8 to 11 only after ten
  | slow_run     // within a few weeks, but batches 8 to 11 hardly at all

// The share of a batch's stock that's sold in a week.
fn Selling.share(self, batch: Int, week: Int) -> F64 {
  is_held = 8 <= batch <= 11
  match self {
    :at_once => 1.0
    :steadily => 0.2
    :unevenly => [0.6, 0.02, 0.3, 0.1][batch * batch / 3 % 4]
    :in_season => 0.02 + 0.4 * max((F64(week) / 4.0 - 2.0).sin(), 0.0).powi(2)
    :in_a_rush => if week < 12 { 0.002 } else { 0.6 }
    :after_waits => if week - batch < batch * 7 % 10 { 0.0 } else { 1.0 }
    :late_run => if is_held and week - batch < 10 { 0.0 } else { 0.5 }
    :slow_run => if is_held { 0.03 } else { 0.5 }
  }
}

// What the command makes of a world's production figures, calls and sales. Each week of its
// shutdown makes `never_sold` units.
pub fn report(world: World, selling: Selling, never_sold: Units = 0) -> Report {
  var rng = random.new(world.seed else 0), production = Map<Week, Units>()
  var sold = List<Sale>(), log = List<Call>()
  for batch in 0..world.batches {
    production[batch] = if world.shutdown.has(batch) { never_sold } else { world.made(batch) }
    var stock: Int = world.made(batch), working = Map<Week, Int>()
    for week in batch..world.weeks {
      units = whole(F64(stock) * selling.share(batch, week))
      stock -= units
      sold.push(Sale { made_in: batch, sold_in: week, units })
      if units > 0 { working[week] = units }

      days = if week == world.weeks - 1 { world.last_days } else { 7 }
      failure = Failure { made_in: batch, failed_on: planted.day_of(week, days) }

      // Without noise, the parts of a failure that are rounded off go on to the next sale.
      var owed = 0.0
      for sold_in, edit left in working {
        mean = world.mean(Cell { batch, week, failures: 0, working: left, days }, sold_in - batch)
        owed += if world.seed is none { mean } else { planted.poisson(edit rng, mean) }
        failures = min(whole(owed), left)
        owed -= F64(whole(owed))
        left -= failures
        for _ in 0..failures { log.push(Call { serial: "S{log.size}", failure }) }
      }
    }
  }

  today = planted.day_of(world.weeks - 1, world.last_days)
  Report(production, log, today, today, sold)
}

fn whole(amount: F64) -> Int { (amount + 0.5).floor().to_int() else panic("that's finite") }
