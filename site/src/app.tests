import test_tabs { css, open_blank_tab, wait }

test "the pit shows its stripes" with test_tabs {
  set_time_limit(2m)
  tab = open_blank_tab()
  tab.add_gpu()
  tab.resize(320, 165)
  tab.visit("/")
  wait(50ms)

  (malachite, clay) =
    (tab.color_at(css("canvas"), 89.0, 33.0), tab.color_at(css("canvas"), 150.0, 85.0))
  expect Int(malachite.g) > Int(malachite.r) + 50
  expect Int(clay.r) > Int(clay.g) + 50
}
