import shading { vec2 }
import ../rules/stock { Stock }

fn heading_east(from: F32, to: F32) -> Drive {
  var drive = Drive { ..Drive(vec2(from, 0)), heading: vec2(1, 0) }
  drive.follow([:on_plain(vec2(to, 0))])
  drive
}

test "a truck drives through its waypoints, and stops at the last" {
  land = Land(Stock(), [])
  var drive = heading_east(0, 50)
  drive.follow([:on_plain(vec2(50, 50))])
  for _ in 0..100 { drive.advance(land, empty_speed, 1, 0.05) }
  expect drive.has_arrived() and drive.at == shading.vec3(50, 50, 0) and drive.heading.y > 0.99
}

test "a truck queues behind one that has stopped, but not forever" {
  (land, stopped) = (Land(Stock(), []), heading_east(100, 100))
  var drive = heading_east(0, 200)
  for _ in 0..120 {
    drive.advance(land, empty_speed, drive.leeway(stopped), 0.05)
  }

  expect 80 < drive.at.x < 90

  for _ in 0..300 {
    drive.advance(land, empty_speed, drive.leeway(stopped), 0.05)
  }

  expect drive.has_arrived()
}

test "a truck isn't held up by one that's behind it, oncoming or on another bench" {
  (drive, near) = (heading_east(0, 200), heading_east(10, 200))
  expect drive.leeway(near) == 0 and near.leeway(drive) == 1
  expect drive.leeway(Drive { ..near, heading: vec2(-1, 0) }) == 1
  expect drive.leeway(Drive { ..near, at: shading.vec3(10, 0, 9) }) == 1
}
