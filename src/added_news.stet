// A rival to the main fit, in which news may also add the same rate to units of every age:
//
//     exposure × (rate at its age × effect of its batch × effect of its week + that week's extra)
//
// Such news stands out most at the ages that seldom fail. If it lasts, the main fit can only put
// that down to the batches that were of those ages at the time.
//
// Or news may add as many calls to every batch, whatever its size, so that small ones look bad.
// Where units are in stock, a batch may get all of those calls, or only the share that's in
// service.
import ./fit { Factor, Model, Tally, Wear }
import ./grid { Cell, Extent }
import ./patch
import ./runs { Run }

// Where news makes up most of the calls, these fits settle slowly, and a run can look real only
// because the fit without it is behind. So they go on in stages for as long as that might be so.
const rounds_per_stage = 100
const least_stages = 3
const most_stages = 30

// Whether the run's likelihood-ratio statistic is still `needed` or more under this model.
pub fn leaves_standing(run: Run, cells: [Cell], extent: Extent, needed: F64) -> Bool {
  require cells.any(cell => cell.failures > 0)

  main_fit = run.fit(cells, extent)
  limit = week_limit(main_fit, cells)
  failures = fit.smoothed_failures(cells)
  spreads = Spread.all.filter(spread => spread != :by_share_sold or extent.service is not none)
  mimics = spreads.filter(spread => spread.mimics(run, cells))
  handicap = if mimics.is_empty() {
    0.0
  } else {
    mimic_handicap(run, main_fit, cells, extent, needed)
  }

  entrants = spreads.map(spread => (spread, if mimics.has(spread) { handicap } else { 0.0 }))
  var alike = entrants.map(((spread, cost)) => Rival(cells, extent, spread, cost, _ => 0))
  var apart = entrants.map(((spread, cost)) => {
    Rival(
      cells,
      extent,
      spread,
      cost,
      cell => Int(run.has(cell.batch)) + patch.level_of(cell, run.bands, extent.service),
    )
  })

  for stage in 1..=most_stages {
    alike.parallel_each((_, edit rival) => rival.improve(failures, limit))
    apart.parallel_each((_, edit rival) => rival.improve(failures, limit))
    if stage < least_stages { continue }

    to_beat = least_deviance(apart, 0) + needed + run.cost_of_bands()
    if least_deviance(alike, 0) < to_beat { return false }
    if least_deviance(alike, most_stages - stage) >= to_beat { break }
  }

  true
}

// What the best of them would come to, if each kept up its pace for some more stages.
fn least_deviance(rivals: [Rival], more_stages: Int) -> F64 {
  deviances =
    rivals.map(rival => rival.deviance + rival.handicap - rival.last_gain * F64(more_stages))
  deviances.min_by(deviance => deviance) else panic("there's a rival for each spread")
}

// The calendar weeks may differ as much as they do in the main fit, and no more. If they were free,
// weeks that fall steeply and ages that rise as steeply could pick out any batch beside a shutdown,
// in a log that has no news at all. Returns the largest effect, whose inverse is the smallest.
fn week_limit(model: Model, cells: [Cell]) -> F64 {
  effects = cells.map(cell => model.week[cell.week - model.first])
  highest = effects.max_by(effect => effect) else panic("there are cells")
  lowest = effects.min_by(effect => effect) else panic("there are cells")
  (highest / lowest).sqrt()
}

// How a week's extra calls are shared among the batches.
type Spread = by_unit | by_batch | by_share_sold

fn Spread.weight(self, cell: Cell) -> F64 {
  match self {
    :by_unit => cell.exposure()
    :by_batch => F64(cell.days)
    :by_share_sold => cell.exposure() / F64(cell.working + cell.in_stock)
  }
}

// A run and the other batches differ in size, or in the share that's sold, if one has this many
// times the other's.
const unlike = 1.25

// A bad run that's small or mostly in stock may bring just as many calls as the others, week after
// week, and news by batch would always explain that. News by share sold does the same if the run is
// small, or if it's the others that are in stock.
fn Spread.mimics(self, run: Run, cells: [Cell]) -> Bool {
  if not run.is_as_bad_at_every_age() { return false }  // Its calls don't keep in step with theirs.

  ours = cells.filter(cell => run.has(cell.batch))
  theirs = cells.filter(cell => not run.has(cell.batch))
  is_small = mean_size(theirs) > unlike * mean_size(ours)
  match self {
    :by_unit => false
    :by_batch => is_small or share_sold(theirs) > unlike * share_sold(ours)
    :by_share_sold => is_small or share_sold(ours) > unlike * share_sold(theirs)
  }
}

// Such news has to fit clearly better than the run does, so this much is added to its deviance. But
// if the run only stands out in weeks when all the batches' calls were up, the log has shown the
// news, and it has nothing more to prove.
fn mimic_handicap(run: Run, main_fit: Model, cells: [Cell], extent: Extent, needed: F64) -> F64 {
  calm = calm_weeks(main_fit, cells)
  alike = Model(calm, extent, batches: :alike, news: :any_week)
  gain = alike.deviance(calm) - run.fit(calm, extent).deviance(calm)
  if gain < needed { return 0.0 }

  // The run usually has to win by `needed`, and adding that here cancels it. The news also has a
  // free effect in each of the run's weeks, so what it gains by chance is at most a chi-squared
  // with that many degrees of freedom. The rest is that one's mean, and two of its standard
  // deviations.
  weeks = F64(Set.of(cells.filter(cell => run.has(cell.batch)).map(cell => cell.week)).size)
  needed + weeks + 2.0 * (2.0 * weeks).sqrt()
}

// A week is calm up to this many times the level of the week that's a quarter of the way up.
const calm_range = 1.25

// The cells of the weeks that show no sign of news.
fn calm_weeks(model: Model, cells: [Cell]) -> List<Cell> {
  calendar = Set.of(cells.map(cell => cell.week)).keys()
  levels = calendar.map(week => model.week[week - model.first]).sorted_by(level => level)
  cells.filter(cell => model.week[cell.week - model.first] <= calm_range * levels[levels.size / 4])
}

fn mean_size(cells: [Cell]) -> F64 {
  cells.sum(cell => F64(cell.working + cell.in_stock)) / F64(cells.size)
}

fn share_sold(cells: [Cell]) -> F64 {
  cells.sum(cell => F64(cell.working)) / cells.sum(cell => F64(cell.working + cell.in_stock))
}

// Wear follows a cell's age, unless units have waited in stock.
type Aging = by_age(Factor) | in_service(Wear)

// A fit in progress. `product` and `added` are the model's two terms, for each cell.
type Rival {
  age: Aging,
  week: Factor,
  group: Factor,
  extra: Factor,
  product: List<F64>,
  added: List<F64>,
  handicap: F64,  // added to the deviance
  deviance: F64 = F64.max_value(),
  last_gain: F64 = 0.0,  // what the last stage took off the deviance
}

fn Rival.new(
  cells: [Cell],
  extent: Extent,
  spread: Spread,
  handicap: F64,
  group_of: fn(Cell) -> Int,
) -> Rival {
  size = extent.oldest_age() + 1
  groups = cells.map(cell => group_of(cell))
  failures = fit.smoothed_failures(cells)
  week = Factor(size, cells.map(cell => cell.week - extent.first), failures)

  // Each term starts with half of the failures.
  half_rate = fit.overall_rate(cells) / 2.0
  product = cells.map(cell => half_rate * cell.exposure())
  scale = product.sum() / cells.sum(cell => spread.weight(cell))
  Rival {
    age: match extent.service {
      some(service) => :in_service(Wear(service, cells, List.filled(size, 1.0)))
      none => :by_age(Factor(size, cells.map(cell => cell.age()), failures))
    },
    week,
    group: Factor((groups.max() else 0) + 1, groups, failures),
    extra: week,
    product,
    added: cells.map(cell => scale * spread.weight(cell)),
    handicap,
  }
}

// Runs one stage of expectation-maximization. Each round shares a cell's failures between the two
// terms as they stand, and then fits each term to its share.
fn Rival.improve(edit self, failures: [F64], limit: F64) {
  for _ in 0..rounds_per_stage {
    product_share = share(failures, @product, @added)
    added_share = share(failures, @added, @product)
    match edit @age {
      :by_age(factor) => factor.refit(product_share, edit @product)
      :in_service(wear) => wear.refit(product_share, edit @product)
    }

    @week.refit_within(limit, product_share, edit @product)
    @group.refit(product_share, edit @product)
    @extra.refit(added_share, edit @added)
  }

  var deviance = 0.0
  for at, observed in failures {
    deviance += Tally { observed, expected: @product[at] + @added[at] }.deviance()
  }

  @last_gain = @deviance - deviance
  @deviance = deviance
}

fn share(failures: [F64], term: [F64], other: [F64]) -> List<F64> {
  List.filled_by(failures.size, at => failures[at] * term[at] / (term[at] + other[at]))
}
