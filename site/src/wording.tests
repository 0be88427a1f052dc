// The findings are proved exact. These read each one back from its sentences.
import ./helpers { boundary, garden_plan, house, open_site, read_out, shed_at }
import ./page_helpers { unbroken }
import ./plan { Building, Roof, Shed }
import ./verdict { findings, height_finding }

fn expect_exact_words(current: Plan) {
  for finding in findings(current.site, current.shed) {
    expect read_out(margin(finding)) == expected_margin(finding)
    expect read_out(reason(current, finding)) == expected_reason(current, finding)
  }
}

fn expected_margin(finding: Finding) -> (Text, List<Int>) {
  over = finding.measured - finding.limit
  if over == 0 { return ("right on the limit", []) }
  match finding.rule {
    :coverage => (if over > 0 { "# m² too much" } else { "# m² to spare" }, [over.abs()])
    :height(_, _) => (if over > 0 { "# m too high" } else { "# m to spare" }, [10 * over.abs()])
    else => (if over < 0 { "# m too close" } else { "# m to spare" }, [10 * over.abs()])
  }
}

fn expected_reason(current: Plan, finding: Finding) -> (Text, List<Int>) {
  lengths: List<Int> = [10 * finding.measured.abs(), 10 * finding.limit]
  match (finding.rule, finding.measured < 0) {
    (:setback(_), true) => ("The wall is # m past it, and has to be # m inside.", lengths)
    (:setback(_), false) => ("The wall is # m from it, and has to be at least # m.", lengths)
    (:gap(_), true) =>
      ("The walls overlap until the shed slides # m, and have to be # m apart.", lengths)
    (:gap(_), false) =>
      ("Measured square to them, the walls are # m apart, and have to be at least # m.", lengths)
    (:height(level, side), _) => expected_height(current, finding, level, side)
    (:coverage, _) => expected_coverage(current, finding)
  }
}

fn expected_height(
  current: Plan,
  finding: Finding,
  level: Level,
  nearest: Side,
) -> (Text, List<Int>) {
  (lot, height) = (current.site.lot, 10 * finding.measured)
  distance = zoning.roof_distance_mm(lot, current.shed, level, nearest)
  if distance >= 4000 {
    return ("The roof reaches # m, and nothing may be over # m.", [height, 40_000])
  }

  way = if distance < 0 { "past" } else { "from" }
  var words =
    "The roof reaches # m at # m {way} the {boundary(lot, nearest)}, where the limit is # m."
  var figures: List<Int> = [height, 10 * distance.abs(), 24_000 + 4 * distance]
  for side in Side.all {
    limit = 24_000 + 4 * zoning.roof_distance_mm(lot, current.shed, level, side)
    if side != nearest and limit < min(height, 40_000) {
      words.add(" By the {boundary(lot, side)} it's # m too high.")
      figures.push(height - limit)
    }
  }

  if height > 40_000 {
    words.add(" Wherever it stands, it's # m over the # m that's allowed.")
    figures.extend([height - 40_000, 40_000])
  }

  (words, figures)
}

fn expected_coverage(current: Plan, finding: Finding) -> (Text, List<Int>) {
  (lot, shed) = (current.site.lot, current.shed)
  counted_twice = area_on(lot, shed.x, shed.y, shed.width, shed.depth, shed.roof.overhang)
    + current.site.buildings.sum(it => area_on(lot, it.x, it.y, it.width, it.depth, it.overhang))
    - finding.measured
  totals = "Roofs cover # m², and 35% of the lot is # m²."
  if counted_twice == 0 { return (totals, [finding.measured, finding.limit]) }
  (
    "{totals} Counting overlaps once has saved # m².",
    [finding.measured, finding.limit, counted_twice],
  )
}

fn area_on(lot: Lot, x: Int, y: Int, width: Int, depth: Int, overhang: Int) -> Int {
  across = min(x + width + overhang, lot.width) - max(x - overhang, 0)
  along = min(y + depth + overhang, lot.depth) - max(y - overhang, 0)
  max(across, 0) * max(along, 0)
}

test "every figure of any plan reads back exactly" (current: Plan, seed: u32) {
  expect_exact_words(current)
  expect_exact_words(garden_plan(seed))
}

test "every figure reads back as a roof rises through each limit, in a corner and a narrow lot" {
  // The odd width puts the ridge on half a centimetre.
  for site in [open_site, Site { lot: Lot { width: 620, depth: 1000 } }] {
    for shape in Shape.all {
      for height in 240..=410 {
        roof = Roof { shape, eaves: height, peak: height, overhang: 7 }
        expect_exact_words(Plan { site, shed: Shed { ..shed_at(105, 601, roof), width: 401 } })
      }
    }
  }
}

test "the least miss of each kind is stated, and not rounded away" {
  for rule in [verdict.Rule.setback(:left), :gap(0), :height(:peak, :left), :coverage] {
    for over in -12..=12 {
      finding = Finding { rule, measured: 1000 + over, limit: 1000 }
      expect read_out(margin(finding)) == expected_margin(finding)
    }
  }
}

test "a miss of 2 mm at a further boundary is stated" {
  // The limit is 2.80 m by the left fence, and 2.4 + 0.4 × 1.02 = 2.808 m by the rear one.
  shed = shed_at(100, 2598, Roof { shape: :flat, eaves: 281, peak: 281 })
  expect reason(Plan { site: open_site, shed }, height_finding(open_site.lot, shed, :eaves))
    == unbroken(
      "The roof reaches 2.81 m at 1.00 m from the left fence, where the limit is 2.80 m. By the rear fence it's 0.002 m too high."
    )
}

test "an overlap of one square centimetre is mentioned" {
  site = Site { ..open_site, buildings: [house(0, 0, 100, 100), house(99, 99, 100, 100)] }
  shed = shed_at(700, 1500)
  expect reason(Plan { site, shed }, verdict.coverage_finding(site, shed))
    .ends_with(unbroken("Counting overlaps once has saved 0.0001 m²."))
}

test "each check is titled by its own boundary, level or building" {
  site = Site {
    lot: Lot { ..open_site.lot, has_rear_street: true },
    buildings: [
      house(0, 0, 99, 99),
      Building { ..house(0, 0, 99, 99), kind: :store },
      house(0, 0, 99, 99),
    ],
  }

  current = Plan { site, shed: shed_at(700, 1500, Roof { shape: :gable, eaves: 240, peak: 300 }) }
  expect findings(site, current.shed).map(it => title(current, it)) == [
    "Front street",
    "Right fence",
    "Rear street",
    "Left fence",
    "Height of the eaves",
    "Height of the ridge",
    "Ground covered",
    "Gap to house 1",
    "Gap to tool store",
    "Gap to house 2",
  ]
}

test "a roof that's over the cap and near a fence is told how far it's over each" {
  shed = shed_at(100, 1500, Roof { shape: :flat, eaves: 450, peak: 450 })
  expect reason(Plan { site: open_site, shed }, height_finding(open_site.lot, shed, :eaves))
    == unbroken(
      "The roof reaches 4.50 m at 1.00 m from the left fence, where the limit is 2.80 m. Wherever it stands, it's 0.50 m over the 4.00 m that's allowed."
    )
}

test "every height limit that's broken has its miss stated" (current: Plan, seed: u32) {
  for it in [current, garden_plan(seed)] {
    (lot, shed) = (it.site.lot, it.shed)
    for finding in verdict.height_findings(lot, shed) {
      :height(level, _) = finding.rule else panic("it's a height")
      slopes = Side.all.map(side => 24_000 + 4 * zoning.roof_distance_mm(lot, shed, level, side))
      stated = read_out("{margin(finding)} {reason(it, finding)}").1
      for limit in slopes.filter(slope => slope < 40_000) + [40_000] {
        miss = 100 * shed.roof.height(level) - limit
        expect miss <= 0 or stated.has(miss)
      }
    }
  }
}

fn gap_reason(shed: Shed) -> Text {
  site = Site { ..open_site, buildings: [house(500, 1000, 1000, 1000)] }
  reason(Plan { site, shed }, verdict.gap_findings(site, shed)[0])
}

test "a shed that's inside the house is told how far it has to slide to come free" {
  expect gap_reason(shed_at(800, 1350))
    == unbroken("The walls overlap until the shed slides 6.50 m, and have to be 0.60 m apart.")
}

test "a gap past a corner is said to be measured square to the walls" {
  // From corner to corner it's 0.71 m.
  expect gap_reason(shed_at(1550, 2050)) == unbroken(
    "Measured square to them, the walls are 0.50 m apart, and have to be at least 0.60 m."
  )
}

test "what's said of two buildings' walls is what a tape would show" (seed: u32) {
  current = garden_plan(seed)
  shed = current.shed
  for index, finding in verdict.gap_findings(current.site, shed) {
    it = current.site.buildings[index]

    // In ten-thousandths of a metre. These are negative where the two share a stretch.
    across = 100 * (max(shed.x, it.x) - min(shed.x + shed.width, it.x + it.width))
    along = 100 * (max(shed.y, it.y) - min(shed.y + shed.depth, it.y + it.depth))
    (words, figures) = read_out(reason(current, finding))
    expect words.contains("overlap") == (across < 0 and along < 0)
    if words.contains("until the shed slides #") {
      slides = [
        shed.x + shed.width - it.x,
        it.x + it.width - shed.x,
        shed.y + shed.depth - it.y,
        it.y + it.depth - shed.y,
      ]
      expect some(figures[0]) == slides.map(slide => 100 * slide).min()
    } else {
      expect words.starts_with("Measured square to them") and figures[0] == max(across, along)
    }
  }
}
