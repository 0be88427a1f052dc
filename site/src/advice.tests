// The steps are proved to lead to the suggested shed. Here a builder who has only the sentences
// follows them, and has to arrive there too.
import ./figures { is_in_round_figures }
import ./helpers {
  boundary, garden_plan, house, needy_plan, no_needs, open_site, read_out, shed_at, slim_plan,
}
import ./page_helpers { unbroken }
import ./plan { Lot, Roof, Shape, Shed, Site }
import ./rounding { round_suggestions }
import ./suggestions { Way, suggestions }

// Its `peak` is 0 if the roof is flat.
data Built {
  x: Int,
  y: Int,
  width: Int,
  depth: Int,
  facing: Side,
  eaves: Int,
  peak: Int,
  overhang: Int,
}

fn Built.like(shed: Shed) -> Built {
  roof = shed.roof
  Built {
    x: shed.x,
    y: shed.y,
    width: shed.width,
    depth: shed.depth,
    facing: roof.facing,
    eaves: roof.eaves,
    peak: if roof.shape == :flat { 0 } else { roof.peak },
    overhang: roof.overhang,
  }
}

fn built_from(current: Plan, sentences: Str) -> Built {
  var built = Built.like(current.shed)
  (words, figures) = read_out(sentences.lower_ascii())
  if words.contains("a quarter clockwise") { built.turn(1) }
  if words.contains("to face the other way") { built.turn(2) }
  if words.contains("a quarter anticlockwise") { built.turn(3) }

  between = words.split_text("#")
  for i, figure in figures {
    (lead, tail) = (between[i], between[i + 1])
    if tail.starts_with(" m² of floor") {
      expect figure == built.width * built.depth
    } else {
      expect figure % 100 == 0 and figure >= 0
      expect built.set(current.shed.roof.shape, lead, tail, figure / 100)
        or built.place(current.site.lot, tail, figure / 100)
    }
  }

  built
}

fn Built.turn(edit self, quarters: Int) {
  // The front street is at the bottom of the plan.
  clockwise = [Side.rear, :right, :front, :left]
  @facing = clockwise[((clockwise.find(@facing) else panic("it faces a side")) + quarters) % 4]
  if quarters % 2 == 1 { (@width, @depth) = (@depth, @width) }
}

// These two return false if the words round the figure mean nothing to them.
fn Built.set(edit self, shape: Shape, lead: Str, tail: Str, length: Int) -> Bool {
  (low, high) = match shape {
    :flat => ("the roof to ", "nothing")
    :gable => ("the eaves to ", "the ridge to ")
    :lean_to => ("the low edge to ", "the high edge to ")
  }

  if tail == " × " {
    @width = length
  } else if lead == " × " {
    @depth = length
  } else if lead.ends_with(low) {
    @eaves = length
  } else if lead.ends_with(high) {
    @peak = length
  } else if lead.ends_with("the overhang to ") {
    @overhang = length
  } else {
    return false
  }

  true
}

fn Built.place(edit self, lot: Lot, tail: Str, length: Int) -> Bool {
  for side in Side.all {
    if tail.starts_with(" m to the {side.name}") {
      match side {
        :left => @x -= length
        :right => @x += length
        :front => @y -= length
        :rear => @y += length
      }
    } else if tail.starts_with(" m off the {side.name}") {
      if side == :left { @x += length }
      if side == :front { @y += length }
      if side is :left | :right { @width -= length } else { @depth -= length }
    } else if tail.starts_with(" m from the {boundary(lot, side)}") {
      match side {
        :left => @x = length
        :right => @x = lot.width - @width - length
        :front => @y = length
        :rear => @y = lot.depth - @depth - length
      }
    } else {
      continue
    }

    return true
  }

  false
}

// Returns what was said.
fn expect_words_lead_there(current: Plan, suggestion: Suggestion) -> Text {
  (head, body) = (headline(current, suggestion), instructions(current, suggestion))
  wanted = Built.like(suggestion.shed)
  match suggestion.way {
    // A move and a trim are each said twice, so both tellings have to be right.
    :move => expect built_from(current, head) == wanted and built_from(current, body) == wanted
    :trim => {
      sized = built_from(current, head)
      expect (sized.width, sized.depth) == (wanted.width, wanted.depth)
      expect built_from(current, body) == wanted
    }
    else => expect built_from(current, "{head}. {body}") == wanted
  }

  "{head}. {body}"
}

test "following the words for any plan gives the suggested shed" (current: Plan, seed: u32) {
  for it in [current, garden_plan(seed), needy_plan(seed)] {
    for suggestion in suggestions(it.site, it.needs, it.shed) {
      _ = expect_words_lead_there(it, suggestion)
    }
  }
}

test "following the words works in gardens that between them call for every kind of step" {
  var said = ""
  for seed in 0..1500 {
    current = garden_plan(seed)
    for suggestion in suggestions(current.site, current.needs, current.shed) {
      said.add(expect_words_lead_there(current, suggestion))
    }
  }

  for words in [
    "Move it",
    "Trim it",
    "Lower the roof",
    "Lower the ridge",
    "Lower the high edge",
    "and the eaves",
    "and the low edge",
    "Cut the overhang",
    "cut the overhang",
    "a quarter clockwise",
    "a quarter anticlockwise",
    "the other way",
    "Make it",
  ] {
    expect said.contains(words)
  }
}

// Whether each size and each distance from a boundary is a multiple of 5 cm, or is as it was.
fn reads_as_round(current: Plan, sentences: Str) -> Bool {
  (lot, shed) = (current.site.lot, current.shed)
  (words, figures) = read_out(sentences)
  between = words.split_text("#")
  is_swapped = words.contains("a quarter")
  for i, figure in figures {
    (lead, tail) = (between[i], between[i + 1])
    if [" m to the", " m off the", " m² of"].any(it => tail.starts_with(it)) { continue }
    side = Side.all.first_where(it => tail.starts_with(" m from the {boundary(lot, it)}"))
    typed: Int = if side is some(it) {
      lot.bounds().distance_inside(shed.walls(), it)
    } else if tail == " × " or lead == " × " {
      if (tail == " × ") == is_swapped { shed.depth } else { shed.width }
    } else {
      0
    }

    if figure % 500 != 0 and figure != typed * 100 { return false }
  }

  true
}

// Returns how many of the suggestions couldn't be rounded.
fn expect_round_words(current: Plan) -> Int {
  exact = suggestions(current.site, current.needs, current.shed)
  var unrounded = 0
  for suggestion in round_suggestions(current) {
    is_round = reads_as_round(current, expect_words_lead_there(current, suggestion))
    expect is_round == is_in_round_figures(current, suggestion)
    if not is_round {
      expect exact.has(suggestion)
      unrounded += 1
    }
  }

  unrounded
}

test "the rounded words for any plan give the suggested shed, and are round just when they're said to be" (
  current: Plan,
  seed: u32,
) {
  for it in [current, garden_plan(seed), needy_plan(seed)] { _ = expect_round_words(it) }
}

test "hardly any garden has a suggestion that can't be rounded" {
  var unrounded = 0
  for seed in 0..1000 { unrounded += expect_round_words(needy_plan(seed)) }
  expect unrounded == 2
}

test "a mix names each of its changes, even those of a centimetre" {
  (shape, cm) = (each(Shape.flat, Shape.gable, Shape.lean_to), each(1, 30))
  before = shed_at(700, 1500, Roof { shape, eaves: 250, peak: 350, overhang: 30 })
  for changes in 0..32 {
    less = List.filled_by(5, bit => if (changes >> bit) % 2 == 1 { cm } else { 0 })
    roof = Roof { shape, eaves: 250 - less[0], peak: 350 - less[1], overhang: 30 - less[2] }
    shed = Shed { x: 1500, y: 601, width: 400 - less[3], depth: 300 - less[4], roof }
    _ = expect_words_lead_there(
      Plan { site: open_site, shed: before },
      Suggestion { way: :mix, shed },
    )
  }
}

test "a mix that turns the shed gives the turn first, and then the size that it's turned to" {
  mix = suggestions(slim_plan.site, slim_plan.needs, slim_plan.shed)[0]
  expect expect_words_lead_there(slim_plan, mix).replace("\u{a0}", " ")
    == "Change a few things together. Turn it a quarter clockwise. Then make it 3.00 × 4.00 m and stand it 1.00 m from the left fence and 2.40 m from the rear fence."
}

test "a turned mix can be followed whichever way it turns, and whether or not its walls are cut" {
  before = shed_at(700, 1500, Roof { shape: :lean_to, eaves: 250, peak: 350 })
  (facing, cut) = (each(Side.left, Side.rear, Side.right), each(0, 1, 100))
  (width, depth) = if facing == :rear { (400 - cut, 300) } else { (300, 400 - cut) }
  shed = Shed { x: 1500, y: 601, width, depth, roof: Roof { ..before.roof, facing, peak: 300 } }
  said =
    expect_words_lead_there(Plan { site: open_site, shed: before }, Suggestion { way: :mix, shed })
  expect said.contains("make it") == (cut > 0)
}

fn advice_for(site: Site, shed: Shed, way: Way) -> Text {
  suggestion =
    suggestions(site, no_needs, shed).first_where(it => it.way == way) else panic("not offered")
  expect_words_lead_there(Plan { site, shed }, suggestion)
}

test "a lowering names both levels when both come down" {
  // The eaves are 1 m from the fence, and the ridge 3 m.
  shed = shed_at(100, 1500, Roof { shape: :gable, eaves: 300, peak: 390 })
  expect advice_for(open_site, shed, :lower) == unbroken(
    "Lower the ridge to 3.60 m and the eaves to 2.80 m. The walls stay where they are, with all of the floor."
  )
}

test "a lowering names the lower level alone when the top may stay" {
  for (shape, facing, name) in [
    (Shape.gable, Side.front, "eaves"),
    (:lean_to, :right, "low edge"),
  ] {
    shed = shed_at(100, 1500, Roof { shape, facing, eaves: 281, peak: 350 })
    expect advice_for(open_site, shed, :lower).starts_with(unbroken("Lower the {name} to 2.80 m."))
  }
}

test "a lean-to's top is turned away from the fence by the right quarter" {
  // It's 1 m from the rear fence, so its top has to face the front, at the bottom of the plan.
  for (facing, way) in [(Side.left, "anticlockwise"), (Side.right, "clockwise")] {
    shed = shed_at(800, 2600, Roof { shape: :lean_to, facing, eaves: 240, peak: 400 })
    expect advice_for(open_site, shed, :turn).starts_with("Turn it a quarter {way}.")
  }
}

test "a mix that needs the overhang off says so" {
  // 2.25 m² is left, which is the smallest shed with no overhang, and this one is in the setback.
  site = Site { ..open_site, buildings: [house(250, 1000, 1500, 1385)] }
  shed = shed_at(700, 300, Roof { shape: :flat, eaves: 240, peak: 240, overhang: 5 })
  expect advice_for(site, shed, :mix) == unbroken(
    "Change a few things together. Make it 1.50 × 1.50 m, cut the overhang to 0.00 m, and stand it 8.25 m from the left fence and 6.00 m from the front street."
  )
}

test "a move isn't put down to shared ground on a lot that's covered just to its limit" {
  site = Site { ..open_site, buildings: [house(100, 600, 1800, 1100)] }
  expect advice_for(site, shed_at(99, 2000), :move).ends_with("from the rear fence.")
}
