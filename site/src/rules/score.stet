// Whether the blend is on target, and how much of the ore has left it so.
import ./blend { excess }
import ./geology { Grade }

// The blend is on target within this many parts per million, which is 0.20 points.
const tolerance = 2000

pub type Verdict = on_target | too_rich | too_poor

pub fn Verdict.of(reading: Int, target: Grade) -> Verdict {
  claim (result == :too_rich) == (reading * 100 > target + 2000)
  claim (result == :too_poor) == (reading * 100 < target - 2000)

  over = excess(reading, target)
  if over > tolerance { :too_rich } else if over < -tolerance { :too_poor } else { :on_target }
}

pub type Score { pub readonly tons: Int = 0, pub readonly tons_on_target: Int = 0 }
  claim 0 <= @tons_on_target <= @tons

pub fn Score.new() -> Score { Score {} }

// Counts a load that has been crushed, and has left this reading.
pub fn Score.note(edit self, tons: Size, reading: Int, target: Grade) {
  claim @has_counted(old self, tons, reading, target)

  @tons += tons
  if Verdict.of(reading, target) == :on_target { @tons_on_target += tons }
}

pub spec fn Score.has_counted(self, before: Score, tons: Int, reading: Int, target: Grade) -> Bool {
  is_on_target = (reading * 100 - target).abs() <= 2000
  @tons == before.tons + tons
    and @tons_on_target == before.tons_on_target + (if is_on_target { tons } else { 0 })
}

// This is rounded down, and is none before the first load.
pub fn Score.percent(self) -> Int? {
  claim (result is none) == (@tons == 0)
  claim if result is some(percent) {
    percent * @tons <= 100 * @tons_on_target < (percent + 1) * @tons
  }

  if @tons == 0 { return none }
  100 * @tons_on_target / @tons
}
