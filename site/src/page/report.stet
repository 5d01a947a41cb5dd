// The figures that the page shows, taken from the mine's books.
import fields
import ../mine/foreman { Foreman }
import ../mine/mine { Mine }
import ../mine/works { Works }
import ../rules/blend { is_reading_of }
import ../rules/geology { Grade, Level, layer_count, layers, ore_levels }
import ../rules/score { Verdict }
import ../rules/stock { Tonnage }

// The chart of the blend goes back this many loads.
pub const charted_loads = 90

pub type Status = buried | no_shovel | cut_off | waiting | working | worked_out

pub fn status_of(works: Works, level: Level) -> Status {
  posts = works.roster.posts.filter(post => post.level == level)
  if works.stock.pit.is_worked_out(level) { return :worked_out }
  if posts.is_empty() {
    return if level < works.stock.pit.depth() { :no_shovel } else { :buried }
  }

  if not works.roads.serves(level) { return :cut_off }
  if posts.any(post => post.share > 0) { :working } else { :waiting }
}

// `share` is in thousandths, for all of the layer's shovels.
pub data LayerReport { key level: Level, status: Status, share: Int }

// A row of the dispatcher's board. Its amounts are in tons.
pub data ShovelReport {
  id: Int,
  layer: Text,
  status: Status,
  share: Int,
  loaded: Int,
  coming: Int,
  behind: Int,
  is_next: Bool,
}

pub ShovelReport is fields.Fields

// The two readings are in hundredths of a percent, and the other grades in parts per million. The
// `score` is a percent.
pub data Report {
  target: Grade,
  uses_piles: Bool,
  has_foreman: Bool,
  bin_reading: Int?,
  total_reading: Int?,
  verdict: Verdict?,
  score: Int?,
  recent_grades: List<Int>,
  layers: List<LayerReport>,
  shovels: List<ShovelReport>,
  tonnage: Tonnage,
  fleet: Int,
  depth_meters: Int,
  trip_seconds: Int,
}

pub fn Report.of(mine: Mine, foreman: Foreman) -> Report {
  spec delivered = mine.works.stock.crusher.delivered
  claim is_reading_of(result.total_reading, delivered)
  claim is_reading_of(result.bin_reading, delivered[max(delivered.size - 24, 0)..])
  claim result.tonnage == mine.works.stock.tonnage()
  claim result.score == mine.works.mill.score.percent()
  claim if result.bin_reading is some(reading) {
    result.verdict == Verdict.of(reading, mine.works.mill.target)
  }

  (works, crusher) = (mine.works, mine.works.stock.crusher)
  first_charted = max(crusher.delivered.size - charted_loads, 0) + 1
  Report {
    target: works.mill.target,
    uses_piles: works.mill.uses_piles,
    has_foreman: foreman.is_on_duty,
    bin_reading: crusher.bin().reading(),
    total_reading: crusher.total.reading(),
    verdict: crusher.bin().reading().map(reading => Verdict.of(reading, works.mill.target)),
    score: works.mill.score.percent(),
    recent_grades: List
      .filled_by(
        crusher.delivered.size + 1 - first_charted,
        k => crusher.bin_after(first_charted + k),
      )
      .filter_map(bin => bin.grade()),
    layers: List.filled_by(layer_count, level => layer_report(works, level)),
    shovels: shovel_reports(mine),
    tonnage: works.stock.tonnage(),
    fleet: mine.fleet,
    depth_meters: (-mine.land.rings[0].top).round().to_int_clamped(),
    trip_seconds: mine.trip_seconds.round().to_int_clamped(),
  }
}

// The ores that would bring the blend back, which are those on the other side of the target.
pub fn Report.remedies(self) -> List<LayerReport> {
  ore_levels
    .filter(level => match @verdict {
      some(:too_rich) => geology.layers[level].grade < @target
      some(:too_poor) => geology.layers[level].grade > @target
      some(:on_target) | none => false
    })
    .map(level => @layers[level])
}

fn layer_report(works: Works, level: Level) -> LayerReport {
  share = works.roster.posts.filter(post => post.level == level).sum(post => post.share)
  LayerReport { level, status: status_of(works, level), share }
}

fn shovel_reports(mine: Mine) -> List<ShovelReport> {
  errands = mine.errands()
  next = mine.works.next_order(errands)?.post.id
  mine.works.roster.posts.sorted_by(post => post.level).map(post => ShovelReport {
    id: post.id,
    layer: layers[post.level].name,
    status: status_of(mine.works, post.level),
    share: post.share,
    loaded: post.loaded_tons,
    coming: errands.filter(errand => errand.shovel == post.id).sum(errand => errand.tons),
    behind: post.behind_kg(errands) / 1000,
    is_next: next == post.id,
  })
}
