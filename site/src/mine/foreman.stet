// The foreman, who runs the mine when the player doesn't. He keeps a shovel on every layer that has
// rock to dig, and carries the ramp on down in a spiral.
import ../rules/compass { Sector, turned }
import ../rules/geology { Level, layer_count }
import ../rules/ramps { Ramp }
import ../rules/stock { truck_count }
import ./mine { Mine }
import ./roster { most_shovels }
import ./works { Works }

// He digs into the floor of the pit once it's this many decimeters in radius.
const roomy_floor = 450

pub type Job =
  | build_ramp(Ramp)
  | clear_ramp(Ramp)
  | place_shovel(Level, Sector)
  | retire_shovel(Int)

// He takes this many seconds over each job, and longer before he undoes anything of the player's.
const job_seconds: F32 = 2
const deference_seconds: F32 = 45

// Each new layer makes the journeys longer, so he calls out this many more trucks.
const trucks_per_layer = 4

// `calls_trucks` is false once the player has chosen how many there are.
pub type Foreman { pub is_on_duty: Bool = true, pub calls_trucks: Bool = true, rest: F32 = 0 }

pub fn Foreman.new() -> Foreman { Foreman {} }

pub fn Foreman.stand_back(edit self) { @rest = deference_seconds }

// Returns the job that he did in these seconds, if any.
pub fn Foreman.work(edit self, edit mine: Mine, seconds: F32) -> Job? {
  claim if old mine.strands_no_truck() { mine.strands_no_truck() }

  @rest -= seconds
  if @rest > 0 or not @is_on_duty { return none }
  @rest = job_seconds
  job = try next_job(mine.works)
  if @calls_trucks and job is :place_shovel(level, _) and level >= mine.works.stock.pit.depth() {
    mine.fleet = min(mine.fleet + trucks_per_layer, truck_count)
  }

  carry_out(edit mine.works, job)
  job
}

// What most needs doing, from the top of the pit down.
pub fn next_job(works: Works) -> Job? {
  if works.roster.posts.first_where(post => works.stock.pit.is_worked_out(post.level))
      is some(idle) {
    return :retire_shovel(idle.id)
  }

  for level in 0..layer_count {
    if level >= works.stock.pit.depth()
        and level > 0
        and works.stock.pit.mean_radius(level - 1) < roomy_floor {
      break
    }

    if not works.roads.serves(level) { return ramp_job(works, level) }
    if needs_shovel(works, level) { return shovel_job(works, level) }
  }

  none
}

pub fn carry_out(edit works: Works, job: Job) {
  match job {
    :build_ramp(ramp) => _ = works.roads.open(ramp)
    :clear_ramp(ramp) => works.roads.close(ramp)
    :place_shovel(level, sector) => _ = works.roster.place(level, sector)
    :retire_shovel(id) => works.roster.remove(id)
  }
}

fn needs_shovel(works: Works, level: Level) -> Bool {
  not works.stock.pit.is_worked_out(level) and works.roster.posts.all(post => post.level != level)
}

// If every shovel is out, he first takes back the newest one that shares its layer.
fn shovel_job(works: Works, level: Level) -> Job {
  if works.roster.posts.size < most_shovels {
    return :place_shovel(level, turned(ramp_end(works, level), 4))
  }

  spare = works.roster.posts.last_where(
    post => works.roster.posts.count(other => other.level == post.level) > 1
  ) else panic("there are more shovels than layers")
  :retire_shovel(spare.id)
}

// A new ramp begins just past the foot of the one above. They wind counterclockwise, which puts the
// busiest on the far wall, in full view. He clears a steep ramp that's in the way, and waits for
// one that's closing.
fn ramp_job(works: Works, level: Level) -> Job? {
  head = if level == 0 { 46 } else { turned(ramp_end(works, level - 1), -1) }
  ramp = Ramp.along(works.stock.pit, level, head, -12)
  if works.roads.ramps.first_where(other => other.overlaps(ramp)) is some(other) {
    return :clear_ramp(other)
  }

  if works.roads.has_room_for(ramp) { :build_ramp(ramp) } else { none }
}

// The foot of the oldest gentle ramp down a wall that has one.
fn ramp_end(works: Works, level: Level) -> Sector {
  ramp = works.roads.ramps.first_where(ramp => ramp.level == level and not ramp.is_steep())
    else panic("the walls are looked at from the top down")
  ramp.foot()
}

// A mine that the foreman has been running for a while, with five layers open.
pub fn going_concern() -> Works {
  var works = Works()
  while works.stock.pit.mean_radius(4) < roomy_floor - 70 {
    if next_job(works) is some(job) { carry_out(edit works, job) } else { _ = works.haul_at_once() }
  }

  works
}
