import shading { direction }
import test_tabs { becomes_true }
import ../land/land { Land, plain_index }
import ../land/ring { ramp_width, slope_run }
import ../mine/foreman
import ../play/viewpoint { Viewpoint }
import ../rules/trials { usual_stock }
import ../samples { rock_color }
import ../visits { Visit, open }
import ./lens { project, unproject }

const malachite = 1

// How many of 25 places inside a pad's rim have its ore's color.
fn size_seen(visit: Visit, level: Level) -> Int {
  center = Vec3.of(layout.pile_center(level), 0)
  List
    .filled_by(25, k => center + vec3(F32(k % 5 - 2) * 2.5, 0, F32(k / 5) * 1.7))
    .count(at => visit.shows(at, rock_color(level)))
}

fn is_on_belt(visit: Visit, level: Level) -> Bool {
  [_, from, to, _] = belt_from(level)
  List
      .filled_by(20, k => from.mix(to, 0.5 + F32(k) / 50) + vec3(0, 0, 1.4))
      .count(at => visit.shows(at, rock_color(level)))
    >= 10
}

test "at 2.20% a green pile soon grows, and at 0.60% a belt is seen to take it away"
    with test_tabs {
  set_time_limit(10m)
  var visit = open(1280, 800)
  tab = visit.tab
  visit.draw()
  expect ore_levels.all(level => size_seen(visit, level) == 0)

  tab.type("Target grade", "22000")
  visit.skip(25s)

  // The view widens as the pit does.
  visit.twin.set_target(22_000)
  for _ in 0..100 { _ = visit.twin.advance(0.25, 1) }
  visit.draw()
  (piled, seen) = (visit.ledger().in_piles, size_seen(visit, malachite))
  expect piled > 800 and seen >= 8 and size_seen(visit, 3) == 0 and not is_on_belt(visit, malachite)

  tab.type("Target grade", "6000")
  expect becomes_true(3s, () => visit.ledger().in_piles < piled)
  visit.draw()
  expect is_on_belt(visit, malachite)

  visit.skip(20s)
  visit.draw()
  expect size_seen(visit, malachite) == 0
}

test "the malachite pile is in view by day and by night, when the heaps are full grown"
    with test_tabs {
  set_time_limit(20m)
  var visit = open(1280, 800)
  tab = visit.tab
  visit.twin.view = Viewpoint(Land(usual_stock(is_dug_out: true), []), visit.twin.view.window)
  tab.type("Target grade", "22000")
  tab.click("8×")
  visit.skip(202s)

  // This keeps the mine from ending, which would empty the pile.
  tab.type("Trucks", "0")
  visit.skip(58s)
  visit.draw()
  plain = vec3(-10, 150, 0)
  daylight = visit.color_at(plain).r
  expect visit.ledger().in_heaps > 114_000 and size_seen(visit, malachite) >= 18

  tab.click("1×")
  visit.skip(130s)
  visit.draw()
  expect visit.color_at(plain).r < daylight * 0.5 and size_seen(visit, malachite) >= 18
  expect visit.color_at(Vec3.of(layout.pile_center(malachite), 6)).g > 0.35
}

test "however far the heaps have grown, none touches or hides a pad, and the window has them all" {
  set_time_limit(2m)
  var works = foreman.going_concern(), is_digging = true
  while is_digging {
    for _ in 0..40 {
      while foreman.next_job(works) is some(job) { foreman.carry_out(edit works, job) }
      is_digging = works.haul_at_once()
    }

    expect_pads_in_view(Land(works.stock, works.roads.ramps))
  }
}

fn expect_pads_in_view(land: Land) {
  rims = ore_levels.flat_map(
    level => List.filled_by(
      12,
      k => layout.pile_center(level) + direction(F32(k) * 0.5236) * layout.pile_radius,
    )
  )
  for at in rims {
    seen = project(Vec3.of(at, 0))
    for tier in land.rings[plain_index + 1..] {
      expect tier.beyond_crest(at) > slope_run + ramp_width
      expect tier.beyond_crest(unproject(seen, tier.top)) > 0
    }

    for window in [vec2(1280, 625), vec2(390, 416)] {
      camera = Viewpoint(land, window).camera()
      expect camera.top_left.x < seen.x < camera.top_left.x + camera.size.x
    }
  }
}
