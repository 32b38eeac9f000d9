// A patch is a range of ages in some batches, or in some calendar weeks. Failures that rise in just
// a patch are more than the three effects can show, so a fit can give it an effect of its own.
import ./grid { Cell }
import ./service { Service }
import ./weeks { Week }

// Whether a patch lies along columns of the map, or along diagonals.
pub type Orientation = batches | weeks

pub fn Orientation.of(self, cell: Cell) -> Week {
  match self {
    :batches => cell.batch
    :weeks => cell.week
  }
}

// Times in service, in weeks. Without an `oldest`, they go on for ever.
pub data Ages { youngest: Int, oldest: Int? }

pub fn Ages.has(self, age: Int) -> Bool { @youngest <= age <= (@oldest else age) }

// A cell's age. Where units have waited in stock, it's their mean time in service.
pub fn age_of(cell: Cell, service: Frozen<Service>?) -> Int {
  match service {
    some(times) => times.mean_time(cell)
    none => cell.age()
  }
}

pub data Patch { along: Orientation, first: Week, last: Week, ages: Ages }

pub fn Patch.weeks(self) -> List<Week> {
  List.filled_by(@last - @first + 1, at => Week(@first + at))
}

// Whether the cell is in one of the patch's batches or calendar weeks, at any age.
pub fn Patch.spans(self, cell: Cell) -> Bool { @first <= @along.of(cell) <= @last }

pub fn Patch.has(self, cell: Cell, service: Frozen<Service>?) -> Bool {
  @spans(cell) and @ages.has(age_of(cell, service))
}

// Numbers the patches from 1, and gives the first that has the cell, or 0 if none does.
pub fn level_of(cell: Cell, patches: [Patch], service: Frozen<Service>?) -> Int {
  (patches.find_where(patch => patch.has(cell, service)) else -1) + 1
}

// Failures seldom start or stop all at one age. So bands are cut this far from a patch's edges.
const band_cuts: List<Int> = [-7, -3, -1, 0, 1, 3, 7]

// Cuts the patch, and the ages just beside it, into bands that can each have an effect.
pub fn Patch.bands(self, cells: [Cell], service: Frozen<Service>?) -> List<Patch> {
  var edges = List<Int>()
  if @ages.youngest > 0 { edges.push(@ages.youngest) }
  if @ages.oldest is some(oldest) { edges.push(oldest + 1) }

  var cuts = [@ages.youngest] + edges.flat_map(edge => band_cuts.map(cut => max(edge + cut, 0)))
  cuts.sort()
  cuts.dedup()

  // A band that no other cell is old enough for couldn't be told from wear.
  reached = cells.filter(cell => not @spans(cell)).map(cell => age_of(cell, service)).max() else 0
  if @ages.oldest is none { cuts.retain(cut => cut <= max(reached, @ages.youngest)) }

  count = if @ages.oldest is none { cuts.size } else { cuts.size - 1 }
  List.filled_by(count, at => {
    Patch {
      ..self,
      ages: Ages { youngest: cuts[at], oldest: cuts.get(at + 1).map(next => next - 1) },
    }
  })
}
