import test_tabs { css, open_blank_tab, open_tab }
import ./helpers { unbroken }

with test_tabs

test "the page opens with its question, and gives the rules that it goes by" {
  tab = open_tab("/")
  expect tab.texts(css("h1")) == ["Does my shed need permission?"]
  expect tab.texts(css(".rules li"))[..2] == [
    "Stand back. Its walls are at least 6.00 m from the front street, 3.00 m from any other street, and 1.00 m from a fence.",
    "Stay low. No part of its roof is over a limit that starts at 2.40 m on each boundary, and rises 0.40 m a metre to 4.00 m.",
  ]
}

test "an answer that's still being typed survives a reload" {
  tab = open_tab("/")
  tab.type("Lot width", "18")
  tab.reload()
  expect tab.value("Lot width") == "18.00"
}

test "a saved plan that can't be read gives way to the example" {
  tab = open_blank_tab()
  tab.store(:local, "plan", `{"site": {"lot": {"width": 0, "depth": 0}}}`)
  tab.visit("/")
  expect tab.value("Lot width") == "16.00"
}

test "the guide still works when nothing can be saved" {
  tab = open_tab("/")
  tab.set_storage_full(true)
  tab.click(unbroken("Use this: Trim it to 2.85 × 2.40 m"))
  expect tab.is_visible("No permit needed")
}

test "no run of clicks and keys breaks the page" {
  set_time_limit(120s)
  tab = open_tab("/")
  tab.run_random_steps(150)
}

test "each step fits a phone, where a strip leads to the verdict" {
  tab = open_tab("/")
  expect not tab.is_visible(css(".verdict-strip"))
  tab.resize(360, 740)
  for step in ["Streets", "Buildings", "Shed", "Roof"] {
    tab.click(step)
    expect not tab.overflows_horizontally(css("html"))
  }

  expect tab.texts(css(".verdict-strip strong")) == ["Needs a permit"]
  tab.click(css(".verdict-strip"))
  expect tab.is_focused(css("#verdict"))
}
