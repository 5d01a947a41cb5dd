// A shovel as it's seen: crawling along its wall, and swinging between the rock and a truck.
import math { tau }
import shading { Vec2, Vec3, clamp, direction, modulo, saturate }
import ../land/land { Land }
import ../land/ring { heading_of, ramp_width, sector_at, sectors_between, slope_run }
import ../rules/compass { sector_count }
import ../rules/dispatch { Post }
import ../rules/geology { Level }
import ../rules/pit { Spot }

const crawl_speed: F32 = 24

// `aim` is the way that its boom points.
pub data Shovel { id: Int, level: Level, bearing: F32, aim: Vec2 }

pub fn Shovel.new(post: Post) -> Shovel {
  Shovel {
    id: post.id,
    level: post.level,
    bearing: F32(post.sector),
    aim: heading_of(F32(post.sector)),
  }
}

pub fn Shovel.spot(self) -> Spot { Spot { level: @level, sector: sector_at(@bearing) } }

// It stands at the toe of the wall, or beside the ramp if one runs there.
pub fn Shovel.place(self, land: Land) -> Vec3 {
  wall = land.wall(@level)
  wall.point(@bearing, slope_run + 6 + ramp_width * wall.rib_at(@bearing).road, 1)
}

// How far round the wall a bearing is, which is negative if it's counterclockwise.
pub fn Shovel.meters_to(self, land: Land, bearing: F32) -> F32 {
  sectors_between(@bearing, bearing) * @sector_meters(land)
}

fn Shovel.sector_meters(self, land: Land) -> F32 {
  max(land.wall(@level).crest(@bearing) - 14, 4) * tau / F32(sector_count)
}

pub fn Shovel.crawl(edit self, land: Land, post: Post, seconds: F32) {
  meters = clamp(@meters_to(land, F32(post.sector)), -crawl_speed * seconds, crawl_speed * seconds)
  @bearing = modulo(@bearing + meters / @sector_meters(land), F32(sector_count))
  @swing_toward(heading_of(@bearing), seconds)
}

pub fn Shovel.swing_toward(edit self, way: Vec2, seconds: F32) {
  angle = @aim.cross(way).atan2(@aim.dot(way))
  @aim = @aim.rotate(direction(angle * saturate(seconds * 6))).normalize_or_zero()
}
