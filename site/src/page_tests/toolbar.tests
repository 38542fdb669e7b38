// The buttons keep their places.
import test_tabs { BrowserTab, css }
import ./visit { visit_unseen }

with test_tabs

// The middles of the four buttons that always show, since one shrinks a little while it's pressed.
fn places_of_buttons(tab: BrowserTab) -> List<(F64, F64)> {
  ["Follow a crane", "Pause", "Hurry", "How it works"].map(label => {
    box = tab.bounding_box(label)
    ((box.x + box.width / 2).round(), (box.y + box.height / 2).round())
  })
}

test "on a phone, three taps in one place follow three cranes, and no button moves" {
  set_time_limit(10m)
  tab = visit_unseen(has_touch_screen: true).tab
  tab.resize(390, 780)
  places = places_of_buttons(tab)
  (x, y) = places[0]
  for name in ["Mother Alazeya", "Father Alazeya", "Young Alazeya"] {
    tab.finger_down(css("main"), x, y)
    tab.finger_up()
    expect tab.texts(css(".portrait h2")) == [name] and places_of_buttons(tab) == places
  }

  tab.tap("See the whole ridge")
  expect not tab.is_visible("See the whole ridge") and places_of_buttons(tab) == places

  // The keys still work, though the button that had the focus is hidden.
  tab.press("f")
  expect tab.is_visible("Mother Alazeya")
}

// Z brings the fifth button alone, and F brings a portrait with it.
test "in any window, the other buttons stay put as the fifth comes and goes, and all are in view" {
  set_time_limit(10m)
  tab = visit_unseen(has_touch_screen: each(false, true)).tab
  for width in [200, 280, 390, 640, 641, 740, 1440] {
    for height in [200, 340, 780] {
      tab.resize(width, height)
      places = places_of_buttons(tab)
      for key in ["z", "r", "f"] {
        tab.press(key)
        expect tab.is_visible("See the whole ridge") == (key != "r")
        expect places_of_buttons(tab) == places
      }

      for box in tab.bounding_boxes(css(".toolbar button")) {
        expect box.x >= 0 and box.x + box.width <= F64(width) and box.y + box.height <= F64(height)
      }

      tab.press("r")
    }
  }
}
