// The mine as its office sees it: the rock, the ramps, the shovels and the mill, but nothing that
// moves. What's here takes a load through them, from the dispatcher's order to where it's tipped.
import ../rules/blend
import ../rules/compass { Sector }
import ../rules/dispatch { Errand, Order, Post }
import ../rules/earthworks
import ../rules/geology { Level, is_ore, layers }
import ../rules/ramps { Ramp }
import ../rules/recipe
import ../rules/roads { Roads }
import ../rules/stock { HeapId, Stock, TruckId }
import ./mill { Mill }
import ./roster { Roster }

pub data Works {
  stock: Stock = Stock(),
  roads: Roads = Roads(),
  roster: Roster = Roster(),
  mill: Mill = Mill(),
}

pub fn Works.new() -> Works { Works {} }

// No shovel has come or gone since `before` or lost its Loaded tons, and no ramp has changed.
pub spec fn Works.has_lost_nothing(self, before: Works) -> Bool {
  identical(@roads, before.roads) and @roster.has_lost_nothing(before.roster)
}

pub spec fn Works.differs_only_in_posts(self, before: Works) -> Bool {
  identical(self, Works { ..before, roster: @roster })
    and @roster.differs_only_in_posts(before.roster)
}

// Brings the ramps' lengths, the shovels' places and their shares up to date with the pit.
pub fn Works.replan(edit self, errands: [Errand]) {
  claim every ramp in @roads.ramps { ramp.is_measured_on(@stock.pit) }
  claim every ramp: Ramp { @roads.has_standing(ramp) == old @roads.has_standing(ramp) }

  // What each shovel has dug, and what it's owed, is never forgotten.
  claim @roster.posts.size == old @roster.posts.size and every at, before in old @roster.posts {
    @roster.posts[at]
      == Post { ..before, share: @roster.posts[at].share, sector: @roster.posts[at].sector }
  }

  @roads.survey(@stock.pit)
  shares = recipe.shares(recipe.bids_of(@roster.posts, errands, @roads, @stock.pit), @mill.target)
  @roster.replan(shares, @stock.pit)
}

pub fn Works.next_order(self, errands: [Errand]) -> Order? {
  dispatch.choose(@roster.posts, errands, @roads, @stock.pit)
}

// Has a shovel fill an empty truck.
pub fn Works.load(edit self, shovel: Int, truck: TruckId, capacity: Size) {
  claim if old @roster.post(shovel) is some(loader) {
    earthworks.is_filled(@stock, truck, capacity, loader.level)
  }

  // The dispatcher's books get the tons that came out of the wall, which may not fill the truck.
  claim if old @roster.post(shovel) is some(loader) {
    dug = @stock.pit.dug(loader.level) - old @stock.pit.dug(loader.level)
    @roster.posts.size == old @roster.posts.size and every at, before in old @roster.posts {
      @roster.posts[at].loaded_tons
          == before.loaded_tons + (if before.id == shovel { dug } else { 0 })
        and @roster.posts[at].due_kg == before.due_kg + dug * before.share
    }
  } else {
    identical(self, old self)
  }

  post = copy @roster.post(shovel) else return
  carried = @stock.beds[truck].tons
  sector = earthworks.load(edit @stock, truck, capacity, post.level, post.sector)
  @roster.note_load(shovel, sector, @stock.beds[truck].tons - carried)
}

// Where a load is to go: the crusher, its ore's pile, or a place on a heap.
pub type Outlet = crusher | pile | heap(heap: HeapId, sector: Sector)

// Waste goes to whichever heap has less of its kind.
pub fn Works.outlet_for(self, level: Level) -> Outlet {
  if is_ore(level) { return :crusher }
  heap: HeapId = if @stock.heaped_on(level, 0) <= @stock.heaped_on(level, 1) { 0 } else { 1 }
  :heap(heap, earthworks.next_tip(@stock, level, heap))
}

// Empties a truck, or else returns where it has to take its load instead.
pub fn Works.unload(edit self, truck: TruckId, outlet: Outlet) -> Outlet? {
  spec load = old @stock.beds[truck]
  spec delivered = old @stock.crusher.delivered
  spec is_ore_load = load.tons > 0 and layers[load.level].grade > 0
  spec fits = (old @stock.piles)[load.level] + load.tons <= 10_000

  // The crusher takes a truck's ore, unless it spoils the blend, the switch is on and it would fit.
  claim if outlet == :crusher and is_ore_load {
    if @mill.uses_piles and fits and blend.spoils(delivered, load, @mill.target) {
      result == :pile
    } else {
      result is none and @mill.has_crushed(@stock, old @mill, old @stock, load)
    }
  } else {
    @stock.crusher.delivered == delivered and @mill.score == old @mill.score
  }

  claim if outlet == :pile and is_ore_load {
    if fits {
      result is none and @stock.piles[load.level] == (old @stock.piles)[load.level] + load.tons
    } else {
      result == :crusher
    }
  }

  // No ore is left on a truck that has nowhere else to take it, and none of it is tipped in part.
  claim if result is not none {
    identical(self, old self)
  } else if is_ore_load and outlet is :crusher | :pile {
    @stock.beds[truck].tons == 0
  }

  match outlet {
    :crusher => if not @mill.admit(edit @stock, truck) { return :pile }
    :pile => if not @stock.pile_up(truck) { return :crusher }
    :heap(heap, sector) => earthworks.tip(edit @stock, truck, heap, sector)
  }

  none
}

// No truck is out while the past is filled in, and each load is tipped at once, so one bed does for
// them all.
const past_truck: TruckId = 0

// The past's loads stand for those of the whole fleet, whose trucks of 180 and 260 tons carry about
// this much on average. The mine that the page opens with depends on it.
const past_load_tons = 200

// Digs and delivers one load with no journey, which is how the mine's past is filled in. Returns
// false if no shovel can work.
pub fn Works.haul_at_once(edit self) -> Bool {
  @replan([])
  order = @next_order([]) else return false
  @load(order.post.id, past_truck, past_load_tons)
  var next: Outlet? = @outlet_for(order.post.level)
  while next is some(outlet) { next = @unload(past_truck, outlet) }
  true
}
