// Where all the rock is. Other modules can only move it through these methods, so no ton is ever
// lost or made up, whatever they do.
import ./blend { Crusher, Load }
import ./compass { Sector, sector_count }
import ./geology { Level, is_ore, layer_count, layers }
import ./pit { Pit, Radius }

pub const truck_count = 40
pub const heap_count = 2

// The most tons that a stockpile holds.
pub const pile_capacity = 10_000

pub type TruckId = Int where 0 <= it < truck_count
pub type HeapId = Int where 0 <= it < heap_count

// The tons of one layer's waste that lie in each sector of the first heap, and then of the second.
type Tips = List<Size> where it.size == heap_count * sector_count

// `beds` has what each truck carries, which is 0 tons if it's empty. `tips` has a list for each
// layer, and `piles` has the tons on each layer's stockpile.
pub type Stock {
  pub readonly pit: Pit,
  pub readonly beds: List<Load>,
  tips: List<Tips>,
  pub readonly piles: List<Size>,
  pub readonly crusher: Crusher,
} where beds.size == truck_count and tips.size == layer_count and piles.size == layer_count
  // Every ton that's missing from a layer is in a truck, a heap, its own pile or the crusher.
  claim every level in 0..layer_count {
    @pit.dug(level)
      == tons_of(@beds, level)
        + @tips[level].sum()
        + @piles[level]
        + tons_of(@crusher.delivered, level)
  }
  // No ore is thrown away, and no waste gets into the blend.
  claim every level in 0..layer_count {
    if layers[level].grade > 0 { @tips[level].sum() == 0 }
  }
  claim every load in @crusher.delivered { layers[load.level].grade > 0 }
  // Only ore has a pile, and none is ever overfilled.
  claim every level in 0..layer_count {
    @piles[level] <= if layers[level].grade > 0 { 10_000 } else { 0 }
  }

// The tons of one layer's rock in some loads.
spec fn tons_of(loads: [Load], level: Level) -> Int {
  loads.sum(load => if load.level == level { load.tons } else { 0 })
}

pub fn Stock.new() -> Stock {
  Stock {
    pit: Pit(),
    beds: List.filled(truck_count, Load { level: 0, tons: 0 }),
    tips: List.filled(layer_count, List.filled(heap_count * sector_count, 0)),
    piles: List.filled(layer_count, 0),
    crusher: Crusher(),
  }
}

pub fn Stock.tipped(self, level: Level, heap: HeapId, sector: Sector) -> Size {
  @tips[level][heap * sector_count + sector]
}

pub fn Stock.heaped(self, level: Level) -> Int { @tips[level].sum() }

pub fn Stock.heaped_on(self, level: Level, heap: HeapId) -> Int {
  @tips[level][heap * sector_count..(heap + 1) * sector_count].sum()
}

// Whether the pit is dug out and no truck carries ore, so that only the piles are left to crush.
pub fn Stock.is_ending(self) -> Bool {
  claim result
    == ((every level in 0..layer_count { @pit.room(level) <= 0 })
      and every bed in @beds { bed.tons == 0 or layers[bed.level].grade == 0 })

  @pit.is_worked_out(layer_count - 1) and @beds.all(bed => bed.tons == 0 or not is_ore(bed.level))
}

// `dug` is measured from the pit, and isn't just the sum of the other four.
pub data Tonnage { dug: Int, in_trucks: Int, in_heaps: Int, in_piles: Int, crushed: Int }

pub fn Stock.tonnage(self) -> Tonnage {
  claim result.dug == result.in_trucks + result.in_heaps + result.in_piles + result.crushed
  claim result.dug == range_list(0, layer_count).sum(level => @pit.dug(level))
  claim result.in_trucks == @beds.sum(bed => bed.tons)
  claim result.in_piles == @piles.sum()
  claim result.crushed == @crusher.delivered.sum(load => load.tons)

  var dug = 0, in_heaps = 0
  for level in 0..layer_count {
    invariant dug
      == tons_above(@beds, level)
        + in_heaps
        + @piles[..level].sum()
        + tons_above(@crusher.delivered, level)

    proof one_layer_more(@beds, level)
    proof one_layer_more(@crusher.delivered, level)
    dug += @pit.dug(level)
    in_heaps += @heaped(level)
  }

  Tonnage {
    dug,
    in_trucks: @beds.sum(bed => bed.tons),
    in_heaps,
    in_piles: @piles.sum(),
    crushed: @crusher.total.tons,
  }
}

// The tons in some loads that came from the layers above this one.
spec fn tons_above(loads: [Load], level: Int) -> Int {
  loads.sum(load => if load.level < level { load.tons } else { 0 })
}

proof fn one_layer_more(loads: [Load], level: Level) {
  claim tons_above(loads, level + 1) == tons_above(loads, level) + tons_of(loads, level)

  if loads.size > 0 { one_layer_more(loads[1..], level) }
}

// Cuts a wall back toward `radius`, and puts the rock in a truck. A load is all of one layer, so
// this does nothing if the truck has another's.
pub fn Stock.dig(edit self, truck: TruckId, level: Level, sector: Sector, radius: Radius) {
  claim @beds[truck].tons == old @beds[truck].tons + @pit.dug(level) - old @pit.dug(level)
  claim if old @beds[truck].tons == 0 or old @beds[truck].level == level {
    @pit.walls[level][sector] >= min(radius, old @pit.limit(level, sector))
  }

  bed = @beds[truck]
  if bed.tons > 0 and bed.level != level { return }
  tons = @pit.cut(level, sector, radius)
  @beds[truck] = Load { level, tons: bed.tons + tons }
}

// Tips some of a truck's waste on a heap, or all that it has if that's less.
pub fn Stock.tip(edit self, truck: TruckId, heap: HeapId, sector: Sector, tons: Size) {
  spec before = old @beds[truck]
  claim @beds[truck].tons
    == if is_ore(before.level) { before.tons } else { max(before.tons - tons, 0) }

  bed = @beds[truck]
  if is_ore(bed.level) { return }
  tipped = min(tons, bed.tons)
  @beds[truck] = Load { level: bed.level, tons: bed.tons - tipped }
  @tips[bed.level][heap * sector_count + sector] += tipped
}

// Empties a truck's ore into the crusher.
pub fn Stock.crush(edit self, truck: TruckId) {
  spec before = old @beds[truck]
  claim @piles == old @piles
  claim if is_ore(before.level) and before.tons > 0 {
    @beds[truck].tons == 0 and @crusher.delivered == old @crusher.delivered + [before]
  } else {
    identical(self, old self)
  }

  bed = @beds[truck]
  if not is_ore(bed.level) or bed.tons == 0 { return }
  @beds[truck] = Load { level: bed.level, tons: 0 }
  @crusher.feed(bed)
}

// Whether this is ore, and all of it would fit on its pile.
pub fn Stock.has_room_for(self, load: Load) -> Bool {
  is_ore(load.level) and load.tons <= pile_capacity - @piles[load.level]
}

// Empties a truck's ore onto its pile. Returns false, and tips none, if it won't all fit.
pub fn Stock.pile_up(edit self, truck: TruckId) -> Bool {
  spec before = old @beds[truck]
  claim result == (is_ore(before.level) and (old @piles)[before.level] + before.tons <= 10_000)
  claim identical(@crusher, old @crusher)
  claim if result {
    @beds[truck].tons == 0 and @piles[before.level] == (old @piles)[before.level] + before.tons
  } else {
    identical(self, old self)
  }

  bed = @beds[truck]
  if not @has_room_for(bed) { return false }
  @beds[truck] = Load { level: bed.level, tons: 0 }
  @piles[bed.level] += bed.tons
  true
}

// Takes a load from its pile, and crushes it.
pub fn Stock.reclaim(edit self, load: Load) {
  require 0 < load.tons <= @piles[load.level]
  claim @piles[load.level] == (old @piles)[load.level] - load.tons
  claim @crusher.delivered == old @crusher.delivered + [load]
  claim @crusher.bin().reading() == blend.reading_after(old @crusher.delivered, load)

  @piles[load.level] -= load.tons
  @crusher.feed(load)
}
