import shading { Vec3, vec2, vec3 }
import test_tabs { css, wait }
import ./land/land { tier_index, tier_levels }
import ./land/layout
import ./land/roadway
import ./picture/lens
import ./picture/machines
import ./picture/plant
import ./picture/scenery
import ./samples { body_of, on_wall, rock_color }
import ./visits { Visit, number_in, open }

with test_tabs

test "README.md's first try reads as it says" {
  set_time_limit(10m)
  visit = open()
  wait(1s)
  visit.press_keys("p")
  visit.start_over()
  wait(500ms)
  expect visit.text_of("#grade") == "1.13%" and visit.text_of("#verdict") == "On target"

  visit.press_keys("esddddddd")
  expect visit.hint() == "Malachite, 0.50% copper. Press E for a shovel, or Q for a ramp."
  visit.press_keys("e")
  wait(300ms)
  expect visit.hint()
    == "A shovel on the malachite, with 0 trucks on the way. Press E to remove it, or M to move it."

  visit.tab.type("Target grade", "15000")
  wait(300ms)
  expect visit.text_of("#verdict") == "Too poor"
  expect visit.text_of("#remedies") == "Azurite working, Bornite buried"

  visit.press_keys("p")
  expect visit.tab.attribute("1×", "aria-pressed") == "true"
}

test "the pit is striped, and the heaps have its waste upside down" {
  set_time_limit(10m)
  visit = open()
  visit.draw()
  land = visit.twin.mine.land

  // A truck or a ramp may be in front of any one spot.
  for level in 0..5 {
    faces = [F32(31), 34, 38, 41].map(bearing => land.wall(level).point(bearing, 1, 0.2))
    expect faces.count(face => visit.shows(face, rock_color(level))) >= 2
    expect faces.count(face => visit.shows(face, rock_color(level + 1))) <= 1
  }

  for heap in 0..2 {
    for tier in 0..3 {
      faces = [F32(8), 11, 14, 17].map(
        bearing => land.rings[tier_index(heap, tier)].point(bearing, 1, 0.2)
      )
      expect faces.count(face => visit.shows(face, rock_color(tier_levels[tier]))) >= 2
    }
  }
}

test "trucks are drawn where they are, with their loads, and so are the shovels" {
  set_time_limit(10m)
  visit = open(1400, 800)
  visit.draw()
  mine = visit.twin.mine

  var loaded = 0, loads_seen = 0, cabs_seen = 0
  for id, truck in mine.trucks[..mine.fleet] {
    (pose, load) = (machines.truck_pose(truck), mine.works.stock.beds[id])
    if visit.shows(pose.point(vec3(4.2, 0, 5.5)), machines.truck_paint) { cabs_seen += 1 }
    if load.tons == 0 { continue }
    loaded += 1
    if visit.shows(pose.point(vec3(-1.5, 0, 6.5)), rock_color(load.level)) { loads_seen += 1 }
  }

  // Some are behind a wall or another truck.
  expect loaded > 8 and loads_seen * 4 >= loaded * 3 and cabs_seen * 3 >= mine.fleet * 2
  expect mine.shovels.count(
    shovel => visit.shows(body_of(visit.twin, shovel), machines.shovel_paint)
  ) >= 3
}

test "the plain has its buildings, the crusher's bin and its trees, but none stands in the pit" {
  set_time_limit(10m)
  visit = open()
  visit.draw()
  mine = visit.twin.mine
  expect visit.shows(Vec3.of(layout.garage + vec2(8, -4), 11), plant.roofing)
  expect visit.shows(Vec3.of(layout.hopper + vec2(17, -2), 20), plant.roofing)
  expect visit.shows(Vec3.of(layout.crossroads + vec2(-21, -14), 22), plant.roofing)

  bin = List.filled_by(20, k => plant.bin_center() + vec3(F32(k % 5 - 2) * 5, 0, F32(k / 5) * 5))
  expect bin.any(at => visit.shows(at, rock_color(1)))
    and bin.any(at => visit.shows(at, rock_color(3)))

  trees = scenery.features.filter(
    tree => tree.kind == :tree and -300 < tree.at.x < 180 and tree.at.y.abs() < 200
  )
  standing = trees.filter(tree => scenery.survival(mine.land, tree.at) == 1)
  dug_up = trees.filter(tree => mine.land.wall(0).beyond_crest(tree.at) > 0)
  expect standing.size > 3 and not dug_up.is_empty()
  expect standing.count(tree => shows_tree(visit, tree)) * 4 >= standing.size * 3
  expect not dug_up.any(tree => shows_tree(visit, tree))
}

// A tree has less blue in it than any grass, even the palest tree.
fn shows_tree(visit: Visit, tree: scenery.Feature) -> Bool {
  seen = visit.color_at(Vec3.of(tree.at, 9 * tree.size))
  visits.looks_like(seen, tree.color()) and seen.b < 0.27
}

test "at night the plain is dark, and lamps light the yard and the top ramp" {
  set_time_limit(10m)
  var visit = open()
  (yard, plain) = (Vec3.of(layout.hopper + vec2(-8, 16), 0), vec3(-10, 110, 0))
  visit.draw()
  day = (visit.color_at(yard).r, visit.color_at(plain).r)

  visit.skip(150s)
  for _ in 0..600 { _ = visit.twin.advance(0.25, 1) }
  visit.draw()
  expect 0.05 < visit.color_at(plain).r < day.1 * 0.45
  expect visit.color_at(yard).r > day.0 * 0.65

  // A truck is bright too, but has little blue in it.
  mine = visit.twin.mine
  road = roadway.center_line(mine.land, mine.works.roads.ramps[0]).map(at => visit.color_at(at))
  expect road.count(color => color.r > 0.45 and color.b > 0.42) >= 8

  // Beyond the reach of any machine's lamps, the road's red is about 0.3.
  lit = mine.trucks.map(truck => truck.drive.at)
    + mine.shovels.map(shovel => shovel.place(mine.land))
  rims = List.filled_by(3 * 96, k => mine.land.wall(k / 96).point(F32(k % 96) / 2, -5, 0))
  unlit = (
    rims + mine.works.roads.ramps.flat_map(ramp => roadway.center_line(mine.land, ramp))
  ).filter(at => lit.all(lamp => lens.project(at - lamp).length() > 50))
  expect unlit.size >= 20 and unlit.all(at => visit.color_at(at).r < 0.35)
}

test "the foreman digs the whole mine, and then it becomes a lake" {
  set_time_limit(20m)
  visit = open()
  tab = visit.tab
  tab.click("8×")
  visit.skip(240s)
  expect tab.has_text(css("#hint"), "The mine is dug out")
    and tab.has_text(css("#depth"), "81 m deep")
  expect tab.texts(css(".share")).all(status => status == "dug out")

  score = visit.text_of("#score")
  expect 84 <= (number_in(score) else 0) < 100
  expect tab.has_text(css("#hint"), "Your score is {score}.")
  expect tab.texts(css("#total-grade")) == ["1.24%"] and visit.ledger().in_piles == 0

  // The pit is the left two thirds of the picture, and its floor would be the gray of bedrock.
  visit.draw()
  water = visit.color_at_pixel(visit.twin.view.window * vec2(0.33, 0.6))
  expect water.b > water.r * 2 and water.g > water.r * 1.5
}

test "the mine carries on when the GPU is lost, and is drawn again when it's back" {
  set_time_limit(10m)
  visit = open()
  visit.tab.type("Trucks", "12")
  visit.skip(4s)
  visit.draw()
  expect visit.tab.is_visible("12 trucks")
  expect [F32(37), 39, 41].any(
    bearing => visit.shows(on_wall(visit.twin, 2, bearing), rock_color(2))
  )
}

test "a browser without WebGPU is told so" {
  set_time_limit(10m)
  notice = "The picture needs a browser that has WebGPU."
  tab = test_tabs.open_tab("/")
  wait(100ms)
  expect tab.is_visible(notice) and not open().tab.is_visible(notice)
}
