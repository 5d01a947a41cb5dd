// Helpers that set up the books for a test. They move real rock, so the books still balance.
import ./blend { Load }
import ./compass { sector_count }
import ./geology { is_ore, layer_count }
import ./pit { Pit, lease }
import ./stock { Stock, TruckId, truck_count }

pub fn malachite(tons: Size) -> Load { Load { level: 1, tons } }
pub fn azurite(tons: Size) -> Load { Load { level: 3, tons } }
pub fn olivenite(tons: Size) -> Load { Load { level: 5, tons } }
pub fn bornite(tons: Size) -> Load { Load { level: 8, tons } }

// These read 1.13%.
pub const usual_loads: List<Load> = List.filled(16, malachite(200)) + List.filled(8, azurite(200))

// The usual loads are the last to have been crushed, and the first trucks carry `beds`. All else
// has been dug and delivered, apart from the bornite unless the pit `is_dug_out`.
pub fn usual_stock(piles: [Load] = [], beds: [Load] = [], is_dug_out: Bool = false) -> Stock {
  var stock = Stock()
  (wanted, spare) = (beds + piles + usual_loads, truck_count - 1)
  for level in 0..layer_count {
    for truck, load in wanted {
      if load.level == level { fill(edit stock, truck, load) }
    }

    if level == layer_count - 1 and not is_dug_out { break }
    for sector in 0..sector_count {
      stock.dig(spare, level, sector, lease)
      if is_ore(level) {
        stock.crush(spare)
      } else {
        stock.tip(spare, 0, sector, stock.beds[spare].tons / 2)
        stock.tip(spare, 1, sector, stock.beds[spare].tons)
      }
    }
  }

  for at in 0..piles.size { expect stock.pile_up(beds.size + at) }
  for at in 0..usual_loads.size { stock.crush(beds.size + piles.size + at) }
  stock
}

// A decimeter of a sector holds less than a ton, so any weight can be dug exactly.
fn fill(edit stock: Stock, truck: TruckId, load: Load) {
  for sector in 0..sector_count {
    while stock.beds[truck].tons < load.tons and stock.pit.can_cut(load.level, sector) {
      stock.dig(truck, load.level, sector, stock.pit.walls[load.level][sector] + 1)
    }
  }

  expect stock.beds[truck] == load
}

// Its walls are 100, 79 and 58 meters from the middle.
pub fn round_pit() -> Pit {
  var dug = Pit()
  for level in 0..3 {
    for sector in 0..sector_count { _ = dug.cut(level, sector, 1000) }
  }

  dug
}
