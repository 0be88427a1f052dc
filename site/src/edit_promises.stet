// What a change to the plan has to leave alone, in the words that the claims on each change use.
// None of this is run, and it calls none of the code that makes the changes.
import ./geometry { Side }
import ./measures { Least, Measure, limits_of, typed_for, value_of }
import ./pieces { Piece, walls_of }
import ./plan { Building, Lot, Patch, Plan, Shed }

pub spec fn leaves_the_others(before: Plan, after: Plan, piece: Piece) -> Bool {
  after.site.lot == before.site.lot
    and (piece == :shed or after.shed == before.shed)
    and after.site.buildings.size == before.site.buildings.size
    and (every at, it in after.site.buildings {
      piece == :building(at) or it == before.site.buildings[at]
    })
    and has_the_same_leasts(before, after)
    and after.needs.patches.size == before.needs.patches.size
    and every at, it in after.needs.patches {
      piece == :patch(at) or it == before.needs.patches[at]
    }
}

spec fn has_the_same_leasts(before: Plan, after: Plan) -> Bool {
  every least: Least {
    typed_for(after.needs, least) == typed_for(before.needs, least)
  }
}

pub spec fn has_only_slid(before: Plan, after: Plan) -> Bool {
  after.shed == Shed { ..before.shed, x: after.shed.x, y: after.shed.y }
    and after.site.buildings.size == before.site.buildings.size
    and (every at, it in after.site.buildings {
      it == Building { ..before.site.buildings[at], x: it.x, y: it.y }
    })
    and after.needs.patches.size == before.needs.patches.size
    and every at, it in after.needs.patches {
      it == Patch { ..before.needs.patches[at], x: it.x, y: it.y }
    }
}

pub spec fn stays_where_measured(before: Plan, after: Plan) -> Bool {
  after.site.buildings.size == before.site.buildings.size
    and (every at, it in after.site.buildings {
      it.x == before.site.buildings[at].x and it.y == before.site.buildings[at].y
    })
    and after.needs.patches.size == before.needs.patches.size
    and every at, it in after.needs.patches {
      it.x == before.needs.patches[at].x and it.y == before.needs.patches[at].y
    }
}

// The piece may have moved toward this side or away from it. One that was sticking out the other
// way may also have been pulled onto the lot.
pub spec fn moves_only(before: Plan, after: Plan, piece: Piece, side: Side) -> Bool {
  crosswise = Measure.distance(piece, side.turned())
  leaves_the_others(before, after, piece)
    and (value_of(after, crosswise) == value_of(before, crosswise)
      or not limits_of(before, crosswise).allow(value_of(before, crosswise)))
}

pub spec fn has_the_same_things(before: Plan, after: Plan) -> Bool {
  (lot, roof) = (after.site.lot, after.shed.roof)
  lot == Lot { ..before.site.lot, width: lot.width, depth: lot.depth }
    and roof.shape == before.shed.roof.shape
    and roof.facing == before.shed.roof.facing
    and after.site.buildings.size == before.site.buildings.size
    and (every at, it in after.site.buildings { it.kind == before.site.buildings[at].kind })
    and after.needs.patches.size == before.needs.patches.size
    and every at, it in after.needs.patches { it.kind == before.needs.patches[at].kind }
}

// On a lot of a new size, the buildings and patches stay where they were measured, even if they
// stick out. The shed ends up on the lot if it fits, and keeps its distances from its nearest
// boundaries if there's room.
pub spec fn is_refitted(before: Plan, after: Plan) -> Bool {
  if after.site.lot == before.site.lot { return after == before }
  after.site.buildings == before.site.buildings
    and after.needs == before.needs
    and has_only_slid(before, after)
    and is_on_the_lot(after, :shed)
    and keeps_distance(before, after, before.shed.nearer_boundary(before.site.lot, :left))
    and keeps_distance(before, after, before.shed.nearer_boundary(before.site.lot, :front))
}

pub spec fn is_on_the_lot(current: Plan, piece: Piece) -> Bool {
  current.site.lot.bounds().encloses(walls_of(current, piece))
    or not (fits(current, piece, :left) and fits(current, piece, :front))
}

pub spec fn keeps_distance(before: Plan, after: Plan, side: Side) -> Bool {
  distance = value_of(before, :distance(:shed, side))
  value_of(after, :distance(:shed, side)) == distance
    or not (fits(after, :shed, side) and limits_of(after, :distance(:shed, side)).allow(distance))
}

spec fn fits(current: Plan, piece: Piece, side: Side) -> Bool {
  (walls, lot) = (walls_of(current, piece), current.site.lot)
  if side is :left | :right { walls.width() <= lot.width } else { walls.depth() <= lot.depth }
}
