import json
import test_tabs { BrowserTab, css, open_blank_tab, open_tab, role }
import ./helpers { plan_a }
import ./page_helpers { answer, unbroken }

with test_tabs

const notice = "Your saved plan couldn't be read, so this is an example."

fn open_with_text(stored: Str) -> BrowserTab {
  tab = open_blank_tab()
  tab.store(:local, "plan", stored)
  tab.visit("/")
  tab
}

fn cut_off_plan() -> Text {
  whole = json.encode(plan_a)
  whole[..whole.size / 2]
}

test "a saved plan that's cut off gives way to the corner lot and a notice, until she changes it" {
  tab = open_with_text(cut_off_plan())
  expect tab.texts(css(".street-name")) == ["front street", "right street"]
  expect tab.is_visible(notice)
  answer(tab, "Lot width", "18")
  expect not tab.is_visible(notice)
}

test "a first visit has no notice" { expect not open_tab("/").is_visible(notice) }

test "the notice is there just when what's saved can't be read, whatever is wrong with it" {
  whole = json.encode(plan_a)
  damaged = List.filled_by(8, eighths => Text(whole[..whole.size * eighths / 8]))
    + ["null", "[]", "\{}", whole.replace("1600", "499"), whole.replace("garage", "barn")]
  tab = open_tab("/")
  for text in damaged {
    for (stored, is_told) in [(text, true), (whole, false)] {
      tab.store(:local, "plan", stored)
      expect tab.is_visible(notice) == is_told
      tab.reload()
      expect tab.is_visible(notice) == is_told
    }
  }
}

test "the notice outlasts whatever leaves the plan as it was" {
  tab = open_with_text(cut_off_plan())
  answer(tab, "Lot width", "16")
  answer(tab, "Lot width", "150")
  tab.type("Lot width", "18")
  tab.press("escape")
  tab.click("House on the plan")
  expect tab.is_visible(notice)
  tab.reload()
  expect tab.is_visible(notice) and tab.stored(:local, "plan") == cut_off_plan()
}

test "the notice goes with any change to the plan, even one that can't be saved" {
  tab = open_with_text(cut_off_plan())
  tab.set_storage_full(each(false, true))
  expect tab.is_visible(notice)
  match each(0..3) {
    0 => tab.press_in("Shed on the plan", "left")
    1 => tab.click(unbroken("Use this: Trim it to 2.85 × 2.40 m"))
    else => for target in ["Start from", role(:menuitem, "An empty lot")] { tab.click(target) }
  }

  expect not tab.is_visible(notice)
}

test "the notice doesn't go in the middle of a click, and make it miss" {
  tab = open_with_text(cut_off_plan())
  tab.type("Lot width", "18")
  tab.click("Next: Streets")
  expect tab.is_visible("Where are the streets?") and not tab.is_visible(notice)
}
