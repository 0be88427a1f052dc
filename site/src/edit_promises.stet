// What a change to the plan has to leave alone, in the words that the claims on each change use.
// None of this is run, and it calls none of the code that makes the changes.
import ./geometry { Side }
import ./measures { Least, Measure, is_on, limits_of, piece_of, typed_for, value_of }
import ./pieces { Piece, pieces, walls_of }
import ./plan { Building, Lot, Patch, Plan, Shed }

// Only a building's own measurement changes what's already built. A need changes nothing that the
// city's rules look at, and nothing else changes a need.
pub spec fn keeps_to_its_own_part(before: Plan, after: Plan, measure: Measure) -> Bool {
  if measure is :least(_) or piece_of(measure) is some(:patch(_)) {
    return after.site == before.site and after.shed == before.shed
  }

  after.needs == before.needs
    and (after.site.buildings == before.site.buildings or piece_of(measure) is some(:building(_)))
}

// The one exception is that eaves can push the peak up.
pub spec fn changes_no_other_size(before: Plan, after: Plan, measure: Measure, value: Int) -> Bool {
  every other: Measure {
    if other != measure and other is not :distance(_, _) and is_on(before, other) {
      was = value_of(before, other)
      value_of(after, other)
        == if (measure, other) == (:eaves, :peak) { max(was, value) } else { was }
    }
  }
}

pub spec fn moves_only_what_it_may(before: Plan, after: Plan, measure: Measure) -> Bool {
  match measure {
    :lot_width | :lot_depth => is_refitted(before, after)
    :width(piece) => is_resized_in_place(before, after, piece, :left)
    :depth(piece) => is_resized_in_place(before, after, piece, :front)
    :distance(piece, :left | :right) => is_moved_one_way(before, after, piece, :left)
    :distance(piece, :front | :rear) => is_moved_one_way(before, after, piece, :front)
    :building_overhang(_) | :shed_overhang | :eaves | :peak | :least(_) =>
      moves_nothing(before, after)
  }
}

spec fn moves_nothing(before: Plan, after: Plan) -> Bool {
  every it in pieces(before) { walls_of(after, it) == walls_of(before, it) }
}

// A building or a patch stays where she measured it, whatever size she gives it. The shed keeps its
// distance from the nearer boundary, if there's room.
spec fn is_resized_in_place(before: Plan, after: Plan, piece: Piece, side: Side) -> Bool {
  moves_only(before, after, piece, side)
    and stays_where_measured(before, after)
    and (piece != :shed or stays_by_its_boundary(before, after, side))
}

// Even a building or a patch that sticks out is never moved the other way.
spec fn is_moved_one_way(before: Plan, after: Plan, piece: Piece, side: Side) -> Bool {
  (was, now) = (walls_of(before, piece), walls_of(after, piece))
  moves_only(before, after, piece, side)
    and (piece == :shed
      or if side == :left { now.front == was.front } else { now.left == was.left })
}

pub spec fn leaves_the_others(before: Plan, after: Plan, piece: Piece) -> Bool {
  after.site.lot == before.site.lot
    and (piece == :shed or after.shed == before.shed)
    and after.site.buildings.size == before.site.buildings.size
    and (every at, it in after.site.buildings {
      piece == :building(at) or it == before.site.buildings[at]
    })
    and has_the_same_leasts(before, after)
    and after.needs.patches.size == before.needs.patches.size
    and every at, it in after.needs.patches {
      piece == :patch(at) or it == before.needs.patches[at]
    }
}

spec fn has_the_same_leasts(before: Plan, after: Plan) -> Bool {
  every least: Least {
    typed_for(after.needs, least) == typed_for(before.needs, least)
  }
}

pub spec fn has_only_slid(before: Plan, after: Plan) -> Bool {
  after.shed == Shed { ..before.shed, x: after.shed.x, y: after.shed.y }
    and after.site.buildings.size == before.site.buildings.size
    and (every at, it in after.site.buildings {
      it == Building { ..before.site.buildings[at], x: it.x, y: it.y }
    })
    and after.needs.patches.size == before.needs.patches.size
    and every at, it in after.needs.patches {
      it == Patch { ..before.needs.patches[at], x: it.x, y: it.y }
    }
}

pub spec fn stays_where_measured(before: Plan, after: Plan) -> Bool {
  after.site.buildings.size == before.site.buildings.size
    and (every at, it in after.site.buildings {
      it.x == before.site.buildings[at].x and it.y == before.site.buildings[at].y
    })
    and after.needs.patches.size == before.needs.patches.size
    and every at, it in after.needs.patches {
      it.x == before.needs.patches[at].x and it.y == before.needs.patches[at].y
    }
}

// The piece may have moved toward this side or away from it. One that was sticking out the other
// way may also have been pulled onto the lot.
pub spec fn moves_only(before: Plan, after: Plan, piece: Piece, side: Side) -> Bool {
  crosswise = Measure.distance(piece, side.turned())
  leaves_the_others(before, after, piece)
    and (value_of(after, crosswise) == value_of(before, crosswise)
      or not limits_of(before, crosswise).allow(value_of(before, crosswise)))
}

pub spec fn has_the_same_things(before: Plan, after: Plan) -> Bool {
  (lot, roof) = (after.site.lot, after.shed.roof)
  lot == Lot { ..before.site.lot, width: lot.width, depth: lot.depth }
    and roof.shape == before.shed.roof.shape
    and roof.facing == before.shed.roof.facing
    and after.site.buildings.size == before.site.buildings.size
    and (every at, it in after.site.buildings { it.kind == before.site.buildings[at].kind })
    and after.needs.patches.size == before.needs.patches.size
    and every at, it in after.needs.patches { it.kind == before.needs.patches[at].kind }
}

// On a lot of a new size, the buildings and patches stay where they were measured, even if they
// stick out. The shed ends up on the lot if it fits, and keeps its distances from its nearest
// boundaries if there's room.
pub spec fn is_refitted(before: Plan, after: Plan) -> Bool {
  if after.site.lot == before.site.lot { return after == before }
  after.site.buildings == before.site.buildings
    and after.needs == before.needs
    and has_only_slid(before, after)
    and is_on_the_lot(after, :shed)
    and stays_by_its_boundary(before, after, :left)
    and stays_by_its_boundary(before, after, :front)
}

pub spec fn is_on_the_lot(current: Plan, piece: Piece) -> Bool {
  current.site.lot.bounds().encloses(walls_of(current, piece))
    or not (fits(current, piece, :left) and fits(current, piece, :front))
}

// The shed is as far as it was from the nearer of this boundary and the opposite one, if there's
// room for that.
spec fn stays_by_its_boundary(before: Plan, after: Plan, side: Side) -> Bool {
  to_nearer = Measure.distance(:shed, before.shed.nearer_boundary(before.site.lot, side))
  distance = value_of(before, to_nearer)
  value_of(after, to_nearer) == distance
    or not (fits(after, :shed, side) and limits_of(after, to_nearer).allow(distance))
}

spec fn fits(current: Plan, piece: Piece, side: Side) -> Bool {
  (walls, lot) = (walls_of(current, piece), current.site.lot)
  if side is :left | :right { walls.width() <= lot.width } else { walls.depth() <= lot.depth }
}
