// Finding a GPU, and losing it. The rest of the page is tested in page_tests/, by subject.
import test_tabs { open_tab, wait }
import ./page_tests/visit { visit_unseen }
import ./scene/trails

with test_tabs

test "a browser with no GPU is told that it needs one" {
  expect open_tab("/").is_visible("This page needs WebGPU.")
}

test "losing the GPU loses nothing of the migration" {
  set_time_limit(10m)
  var page = visit_unseen()
  page.run(40)
  page.pause()
  page.tab.lose_gpu()
  wait(3s)
  page.resume()
  page.draw()
  expect page.shows_same_fat()
  expect page
      .trail_colors(mark => mark.color == trails.coil and mark.strength > 0.5)
      .count(color => color.r > 150)
    > 8
}
