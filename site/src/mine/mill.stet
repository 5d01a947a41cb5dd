// The two ways into the crusher, by truck and by belt, and the score of what goes in.
import ../rules/belts
import ../rules/blend { Load }
import ../rules/geology { Grade, is_ore }
import ../rules/score { Score }
import ../rules/stock { Stock, TruckId }

// `target` is the grade that the crusher asks for. It only turns trucks away while it
// `uses_piles`, which it doesn't until the mine is handed over.
pub type Mill {
  pub target: Grade = 11_000,
  pub uses_piles: Bool = false,
  pub readonly score: Score = Score(),
}

pub fn Mill.new() -> Mill { Mill {} }

// Hands the mine to the player, who isn't scored on its past.
pub fn Mill.hand_over(edit self) { (@uses_piles, @score) = (true, Score()) }

// Crushes any ore that a truck has. Returns false if it's turned away to its pile instead.
pub fn Mill.admit(edit self, edit stock: Stock, truck: TruckId) -> Bool {
  bed = copy stock.beds[truck]
  if bed.tons == 0 or not is_ore(bed.level) { return true }
  if @turns_away(stock, bed) { return false }
  stock.crush(truck)
  @keep_score(stock, bed)
  true
}

fn Mill.turns_away(self, stock: Stock, load: Load) -> Bool {
  @uses_piles and stock.has_room_for(load) and stock.crusher.is_spoiled_by(load, @target)
}

// Has a belt feed the crusher, and returns its load. It's none if they all have to wait.
pub fn Mill.run_belts(edit self, edit stock: Stock) -> Load? {
  claim belts.is_rightly_chosen(result, old stock, @target, old stock.is_ending())
  claim if result is some(load) {
    @has_crushed(stock, old self, old stock, load)
  } else {
    identical(self, old self) and identical(stock, old stock)
  }

  // No ore is stranded on a pile at the end, which would keep the mine from ever closing.
  claim if old stock.is_ending() and (old stock.piles).any(tons => tons > 0) {
    stock.piles.sum() < old stock.piles.sum()
  }

  load = try belts.choose(stock, @target, stock.is_ending())
  stock.reclaim(load)
  @keep_score(stock, load)
  load
}

fn Mill.keep_score(edit self, stock: Stock, crushed: Load) {
  reading = stock.crusher.bin().reading() else panic("a load has just been crushed")
  @score.note(crushed.tons, reading, @target)
}

// Just this load has been crushed since `before`, and it was scored by the reading that it left.
pub spec fn Mill.has_crushed(
  self,
  stock: Stock,
  before: Mill,
  stock_before: Stock,
  load: Load,
) -> Bool {
  delivered = stock_before.crusher.delivered
  stock.crusher.delivered == delivered + [load]
    and @score.has_counted(before.score, load.tons, blend.reading_after(delivered, load), @target)
}
