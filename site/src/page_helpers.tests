// Opening the page, acting on it and reading it back.
import codec
import json
import test_tabs { BrowserTab, css, open_blank_tab, open_tab, role }
import ./helpers { no_needs }
import ./plan { Needs, Plan, Shed, Site }

// A page that's open takes this as another tab's change.
pub fn store_plan(tab: BrowserTab, current: Plan) {
  tab.store(:local, "plan", json.encode(current))
}

// Opens the page with this plan already saved.
pub fn open_plan(start: Plan, has_touch_screen: Bool = false) -> BrowserTab {
  tab = open_blank_tab()
  if has_touch_screen { tab.add_touch_screen() }
  store_plan(tab, start)
  tab.visit("/")
  tab
}

pub fn open_with(site: Site, shed: Shed, needs: Needs = no_needs) -> BrowserTab {
  open_plan(Plan { site, shed, needs })
}

// Opens a plan at the question with this label.
pub fn open_at(start: Plan, question: Str) -> BrowserTab {
  tab = open_plan(start)
  tab.click(question)
  tab
}

pub fn choose_example(tab: BrowserTab, label: Str) {
  tab.click("Start from")
  tab.click(role(:menuitem, label))
}

// Opens the page, and starts from the example with this label.
pub fn open_example(label: Str) -> BrowserTab {
  tab = open_tab("/")
  choose_example(tab, label)
  tab
}

// Presses Copy link, and gives the link as an address on this site.
pub fn copied_link(tab: BrowserTab) -> Text {
  tab.click("Copy link")
  "/#{tab.copied()?.cut('#').1 else panic("no link was copied")}"
}

pub fn link_to(shared: Plan) -> Text { "/#plan={codec.base64(json.encode(shared))}" }

// Types a number, and leaves its field.
pub fn answer(tab: BrowserTab, label: Str, text: Str) {
  tab.type(label, text)
  tab.press("tab")
}

// Adds a patch in the Needs step, and types its width, depth, and distances from the left and
// front.
pub fn add_patch(tab: BrowserTab, kind: Str, lengths: [Str]) {
  for target in ["Needs", "Add a patch"] { tab.click(target) }
  tab.click(role(:menuitem, kind))
  labels = ["Width", "Depth", "From the left fence", "From the front street"]
  for i, length in lengths { answer(tab, labels[i], length) }
}

pub fn saved_plan(tab: BrowserTab) -> Plan {
  stored = tab.stored(:local, "plan") else panic("nothing is saved")
  json.try_decode<Plan>(stored) else panic("what's saved isn't a plan")
}

// By how much each check fails.
pub fn misses(tab: BrowserTab) -> List<Text> { tab.texts(css(".failures strong")) }

pub fn headlines(tab: BrowserTab) -> List<Text> { tab.texts(css(".alternatives h3")) }

// A number that's an attribute of the one element that `selector` matches.
pub fn number_in(tab: BrowserTab, selector: Str, name: Str) -> F64 {
  tab.attribute(css(selector), name)?.to_float() else panic("{selector} has no number for {name}")
}

// Where a rectangle is drawn on the plan, as (x, y, width, depth) in centimetres. The scale comes
// from the drawn boundary, of a lot that's `lot_width` wide.
pub fn drawn(tab: BrowserTab, selector: Str, lot_width: Int = 2000) -> (Int, Int, Int, Int) {
  names = ["x", "y", "width", "height"]
  lot = names.map(name => number_in(tab, ".plan .boundary", name))
  box = names.map(name => number_in(tab, ".plan {selector}", name))
  lengths = [box[0] - lot[0], lot[1] + lot[3] - box[1] - box[3], box[2], box[3]]
  cm = lengths.map(it => (it / lot[2] * F64(lot_width)).round().to_int_clamped(-99_999, 99_999))
  (cm[0], cm[1], cm[2], cm[3])
}

// Puts in the no-break space that the page has before each unit. `texts` reads that as a plain
// space, but a target has to match it.
pub fn unbroken(text: Str) -> Text { text.replace(" m", "\u{a0}m") }
