import test_tabs { BrowserTab, css, open_blank_tab, open_tab, wait }

with test_tabs

test "a browser with no GPU is told that it needs one" {
  expect open_tab("/").is_visible("This page needs WebGPU.")
}

test "green slopes stand under a blue sky" {
  tab = open_blank_tab()
  tab.add_gpu()
  tab.resize(640, 400)
  tab.visit("/")
  wait(50ms)
  (sky, slope) =
    (tab.color_at(css("canvas"), 320.0, 4.0), tab.color_at(css("canvas"), 280.0, 280.0))
  expect sky.b > 100 and slope.g > slope.r and slope.b < 80
}
