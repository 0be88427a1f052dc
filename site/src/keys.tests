import test_tabs { css, open_tab, wait }
import ./pointer_helpers { first_place, point, shed_walls, start_drag }

with test_tabs

test "the arrow keys move the shed by 10 cm, or by 1 with Shift" {
  tab = open_tab("/")
  for key in ["left", "left", "up", "shift+down", "shift+right"] {
    tab.press_in("Shed on the plan", key)
  }

  expect shed_walls(tab) == (971, 2089, 400, 300)
}

test "a key that's pressed in the middle of a drag ends it there" {
  tab = open_tab("/")
  start_drag(tab, (12.0, 22.0), (8.0, 19.0))
  tab.press("left")
  point(tab, 4.0, 19.0)
  tab.pointer_up()
  expect shed_walls(tab) == (580, 1780, 400, 300)
}

test "the browser's key for Back doesn't move the house" {
  tab = open_tab("/")
  tab.press_in("House on the plan", "alt+left")
  expect tab.is_disabled("Undo")
}

test "keys that are held with Alt, Ctrl or Meta are left to the browser" {
  tab = open_tab("/")
  for held in ["alt", "ctrl", "meta", "ctrl+shift"] {
    for key in ["left", "right", "up", "down"] {
      tab.press_in("Shed on the plan", "{held}+{key}")
      expect shed_walls(tab) == first_place
    }
  }
}

test "Space on the house opens its measurements" {
  tab = open_tab("/")
  tab.press_in("House on the plan", "space")
  expect tab.is_visible("What's there already?")
  expect tab.value("Width") == "8.00" and tab.value("Depth") == "8.50"
}

test "Enter and Space each open any piece's questions, and neither moves it or scrolls the page" {
  key = each("enter", "space")
  tab = open_tab("/")
  tab.resize(1440, 700)
  pieces = [
    ("House on the plan", "Width", "8.00"),
    ("Shed on the plan", "Shed width", "4.00"),
    ("Garage on the plan", "Width", "3.20"),
  ]

  expect tab.count(css(".plan [role=button]")) == pieces.size
  for (piece, field, width) in pieces {
    tab.focus(piece)
    top = tab.bounding_box(css("h1")).y
    tab.press(key)
    wait(1s)
    expect tab.value(field) == width
    expect tab.bounding_box(css("h1")).y == top and tab.is_disabled("Undo")
  }
}
