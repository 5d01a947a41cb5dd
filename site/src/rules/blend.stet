// What the crusher has been fed, and the blend that it reports.
import ./geology { Grade, Level, layers }

// Some tons of one layer's rock, as a truck carries it or a belt feeds it.
pub data Load { level: Level, tons: Size }

// The copper in a load, in grams.
fn copper_in(load: Load) -> Int { load.tons * layers[load.level].grade }

// Some loads, mixed. Its totals are whole numbers, so nothing is rounded until it's shown.
pub data Blend { tons: Int = 0, copper_grams: Int = 0 }

pub fn Blend.of(loads: [Load]) -> Blend {
  claim result.tons == loads.sum(load => load.tons)
  claim result.copper_grams == loads.sum(load => load.tons * layers[load.level].grade)

  Blend { tons: loads.sum(load => load.tons), copper_grams: loads.sum(copper_in) }
}

// The grade of the mix, to the nearest part per million. An empty blend has none.
pub fn Blend.grade(self) -> Int? {
  claim (result is none) == (@tons <= 0)
  claim if result is some(grade) { (grade * @tons - @copper_grams).abs() * 2 <= @tons }

  if @tons <= 0 { return none }
  (2 * @copper_grams + @tons).floor_div(2 * @tons)
}

// The grade as the page shows it, in hundredths of a percent. It's rounded from the totals, since
// rounding `grade` again would sometimes change the last digit.
pub fn Blend.reading(self) -> Int? {
  claim is_reading(result, @tons, @copper_grams)

  if @tons <= 0 { return none }
  (@copper_grams + 50 * @tons).floor_div(100 * @tons)
}

// A hundredth of a percent is 100 grams in each ton, and a half is rounded up.
pub spec fn is_reading(reading: Int?, tons: Int, copper_grams: Int) -> Bool {
  hundredths = reading else return tons <= 0
  tons > 0 and -50 * tons <= copper_grams - hundredths * 100 * tons < 50 * tons
}

// The reading is the exact weighted mix of these loads, to the nearest hundredth of a percent.
pub spec fn is_reading_of(reading: Int?, loads: [Load]) -> Bool {
  copper_grams = loads.sum(load => load.tons * layers[load.level].grade)
  is_reading(reading, loads.sum(load => load.tons), copper_grams)
}

// Mixing can't make rock richer than its richest load, or poorer than its poorest.
pub proof fn blend_is_between(loads: [Load], poorest: Grade, richest: Grade) {
  require every load in loads { poorest <= layers[load.level].grade <= richest }
  claim if Blend.of(loads).grade() is some(grade) { poorest <= grade <= richest }

  copper_is_between(loads, poorest, richest)
}

proof fn copper_is_between(loads: [Load], poorest: Grade, richest: Grade) {
  require every load in loads { poorest <= layers[load.level].grade <= richest }

  spec tons = loads.sum(load => load.tons)
  claim poorest * tons <= loads.sum(load => load.tons * layers[load.level].grade) <= richest * tons

  if loads.size > 0 { copper_is_between(loads[1..], poorest, richest) }
}

// The crusher's bin holds this many loads, which are mixed as they're fed in.
pub const bin_loads = 24

pub type Crusher { pub readonly delivered: List<Load> = [], pub readonly total: Blend = Blend {} }
  claim @total.tons == @delivered.sum(load => load.tons)
  claim @total.copper_grams == @delivered.sum(load => load.tons * layers[load.level].grade)

pub fn Crusher.new() -> Crusher { Crusher {} }

pub fn Crusher.feed(edit self, load: Load) {
  claim @delivered == old @delivered + [load]

  // A load is judged by the very reading that it goes on to leave.
  claim if load.tons > 0 { @bin().reading() == reading_after(old @delivered, load) }

  @delivered.push(load)
  @total.tons += load.tons
  @total.copper_grams += copper_in(load)
}

// The blend that was in the bin once `count` loads had been delivered.
pub fn Crusher.bin_after(self, count: Size) -> Blend {
  require count <= @delivered.size
  spec in_bin = @delivered[max(count - bin_loads, 0)..count]
  claim result.tons == in_bin.sum(load => load.tons)
  claim result.copper_grams == in_bin.sum(load => load.tons * layers[load.level].grade)

  Blend.of(@delivered[max(count - bin_loads, 0)..count])
}

pub fn Crusher.bin(self) -> Blend { @bin_after(@delivered.size) }

// What the reading would be if this load were crushed next. The oldest load in a full bin makes way
// for it.
pub fn Crusher.reading_with(self, load: Load) -> Int {
  require load.tons > 0
  claim result == reading_after(@delivered, load)

  staying = Blend.of(@delivered[max(@delivered.size - (bin_loads - 1), 0)..])
  mix = Blend {
    tons: staying.tons + load.tons,
    copper_grams: staying.copper_grams + copper_in(load),
  }

  mix.reading() else panic("the load weighs something")
}

// The page's figure for the last 24 loads, once one more has been added to these.
pub spec fn reading_after(delivered: [Load], next: Load) -> Int {
  staying = delivered[max(delivered.size - 23, 0)..]
  tons = staying.sum(load => load.tons) + next.tons
  copper_grams =
    staying.sum(load => load.tons * layers[load.level].grade) + next.tons * layers[next.level].grade
  if tons <= 0 { 0 } else { (copper_grams + 50 * tons).floor_div(100 * tons) }
}

// How far a reading is above the target, in parts per million.
pub fn excess(reading: Int, target: Grade) -> Int { reading * 100 - target }

// A load may take the reading this many parts per million from the target, which is 0.10 points.
const leeway = 1000

pub fn Crusher.is_spoiled_by(self, load: Load, target: Grade) -> Bool {
  require load.tons > 0
  claim result == spoils(@delivered, load, target)

  (over, grade) = (excess(@reading_with(load), target), layers[load.level].grade)
  if grade > target { over > leeway } else { grade < target and over < -leeway }
}

// The load would leave the reading over 0.10 points from the target, on its own ore's side of it.
pub spec fn spoils(delivered: [Load], load: Load, target: Grade) -> Bool {
  (reading, grade) = (reading_after(delivered, load) * 100, layers[load.level].grade)
  (reading > target + 1000 and grade > target) or (reading < target - 1000 and grade < target)
}
