import json
import test_tabs { BrowserTab, css, open_blank_tab }
import ./plan { Building, Lot, Plan, Roof, Shed, Site }

// 20 by 30 m, with only the front street and nothing built. 35% of it is 210 m².
pub const open_site = Site { lot: Lot { width: 2000, depth: 3000 } }

pub const low_roof = Roof { shape: :flat, eaves: 240, peak: 240 }

// A shed of 4 by 3 m.
pub fn shed_at(x: Int, y: Int, roof: Roof = low_roof) -> Shed {
  Shed { x, y, width: 400, depth: 300, roof }
}

pub fn house(x: Int, y: Int, width: Int, depth: Int, overhang: Int = 0) -> Building {
  Building { kind: :house, x, y, width, depth, overhang }
}

// Opens the page with this plan already saved.
pub fn open_with(site: Site, shed: Shed) -> BrowserTab {
  tab = open_blank_tab()
  tab.store(:local, "plan", json.encode(Plan { site, shed }))
  tab.visit("/")
  tab
}

// A number that's an attribute of the one element that `selector` matches.
pub fn number_in(tab: BrowserTab, selector: Str, name: Str) -> F64 {
  tab.attribute(css(selector), name)?.to_float() else panic("{selector} has no number for {name}")
}

// Where a rectangle is drawn on the plan, as (x, y, width, depth) in centimetres. The scale comes
// from the drawn boundary, of a lot that's `lot_width` wide.
pub fn drawn(tab: BrowserTab, selector: Str, lot_width: Int = 2000) -> (Int, Int, Int, Int) {
  names = ["x", "y", "width", "height"]
  lot = names.map(name => number_in(tab, ".plan .boundary", name))
  box = names.map(name => number_in(tab, ".plan {selector}", name))
  lengths = [box[0] - lot[0], lot[1] + lot[3] - box[1] - box[3], box[2], box[3]]
  cm = lengths.map(it => (it / lot[2] * F64(lot_width)).round().to_int_clamped(-99_999, 99_999))
  (cm[0], cm[1], cm[2], cm[3])
}

// Puts in the no-break space that the page has before each unit. `texts` reads that as a plain
// space, but a target has to match it.
pub fn unbroken(text: Str) -> Text { text.replace(" m", "\u{a0}m") }
