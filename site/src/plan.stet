// What the homeowner tells us: her lot, what stands on it, the shed that she wants, and what she
// needs of it. Every length is in centimetres.
import json { Json }
import ./geometry { Rect, Side }

pub const min_lot_side = 500
pub const max_lot_side = 10_000
pub const min_building_side = 50
pub const max_building_overhang = 150
pub const max_buildings = 8
pub const min_shed_side = 150
pub const max_shed_side = 800
pub const max_shed_overhang = 60
pub const min_height = 180
pub const max_height = 600
pub const min_patch_side = 50
pub const max_patches = 6

pub type Position = Int where 0 <= it <= max_lot_side
pub type LotSide = Int where min_lot_side <= it <= max_lot_side
pub type BuildingSide = Int where min_building_side <= it <= max_lot_side
pub type BuildingOverhang = Int where 0 <= it <= max_building_overhang
pub type ShedSide = Int where min_shed_side <= it <= max_shed_side
pub type ShedOverhang = Int where 0 <= it <= max_shed_overhang
pub type PatchSide = Int where min_patch_side <= it <= max_lot_side
pub type Height = Int where min_height <= it <= max_height

pub data Lot {
  width: LotSide,
  depth: LotSide,
  has_left_street: Bool = false,
  has_right_street: Bool = false,
  has_rear_street: Bool = false,
}

pub Lot is Json

pub fn Lot.bounds(self) -> Rect { Rect { left: 0, right: @width, front: 0, rear: @depth } }

pub fn Lot.has_street(self, side: Side) -> Bool {
  match side {
    :front => true
    :right => @has_right_street
    :rear => @has_rear_street
    :left => @has_left_street
  }
}

pub table BuildingKind | label: Str {
  house                | "House"
  extension            | "Extension"
  garage               | "Garage"
  porch                | "Porch"
  greenhouse           | "Greenhouse"
  store                | "Tool store"
}

pub BuildingKind is Json

// Something that's already on the lot. x and y place the front left corner of its walls.
pub data Building {
  kind: BuildingKind,
  x: Position,
  y: Position,
  width: BuildingSide,
  depth: BuildingSide,
  overhang: BuildingOverhang = 0,
}

pub Building is Json

pub fn Building.walls(self) -> Rect {
  Rect { left: @x, right: @x + @width, front: @y, rear: @y + @depth }
}

pub fn Building.roof_outline(self) -> Rect { @walls().grown(@overhang) }

pub type Buildings = List<Building> where it.size <= max_buildings

pub data Site { lot: Lot, buildings: Buildings = [] }
pub Site is Json

pub fn Site.roof_outlines(self) -> List<Rect> { @buildings.map(it => it.roof_outline()) }

pub type Shape = flat | gable | lean_to
pub Shape is Json

// A lean-to's high edge is on the side that it's `facing`, and a gable's ridge runs toward that
// side. `eaves` is the height of the roof's lowest edge, and `peak` of its highest. A flat roof
// doesn't use `peak`, but keeps it for when she changes her mind.
pub data Roof {
  shape: Shape,
  facing: Side = :front,
  eaves: Height,
  peak: Height,
  overhang: ShedOverhang = 0,
} where eaves <= peak

pub Roof is Json

// A roof is made of flat planes that run between these two levels.
pub type Level = eaves | peak

pub fn Roof.height(self, level: Level) -> Height {
  if level == :eaves or @shape == :flat { @eaves } else { @peak }
}

// x and y place the front left corner of its walls.
pub data Shed { x: Position, y: Position, width: ShedSide, depth: ShedSide, roof: Roof }
pub Shed is Json

pub fn Shed.walls(self) -> Rect {
  Rect { left: @x, right: @x + @width, front: @y, rear: @y + @depth }
}

pub fn Shed.roof_outline(self) -> Rect { @walls().grown(@roof.overhang) }

pub fn Shed.at(self, x: Position, y: Position) -> Shed { Shed { ..self, x, y } }

// From the wall on this side to the one opposite.
pub fn Shed.span(self, side: Side) -> ShedSide {
  if side.is_flank() { @width } else { @depth }
}

// Whichever of this boundary and the opposite one is nearer to the shed. A tie goes to this one.
pub fn Shed.nearer_boundary(self, lot: Lot, side: Side) -> Side {
  (bounds, walls) = (lot.bounds(), @walls())
  to_opposite = bounds.distance_inside(walls, side.opposite())
  if to_opposite < bounds.distance_inside(walls, side) { side.opposite() } else { side }
}

// The flank and the end that it's measured from.
pub fn Shed.nearest_boundaries(self, lot: Lot) -> (Side, Side) {
  (@nearer_boundary(lot, :left), @nearer_boundary(lot, :front))
}

// How far in from the wall on one side the roof first stands at this level. It's negative over an
// overhang, and is in millimetres because a ridge can fall on half a centimetre.
pub fn Shed.inset_mm(self, level: Level, side: Side) -> Int {
  (facing, overhang) = (@roof.facing, @roof.overhang)
  match (@roof.shape, level) {
    (:gable, :peak) if side.is_flank() != facing.is_flank() => @span(side) * 5
    (:lean_to, :peak) if side == facing.opposite() => (@span(side) + overhang) * 10
    (:lean_to, :eaves) if side == facing => (@span(side) + overhang) * 10
    else => -overhang * 10
  }
}

pub table PatchKind | label: Str {
  tree              | "Tree"
  patio             | "Patio"
  path              | "Path"
  drain             | "Drain"
  flower_bed        | "Flower bed"
}

pub PatchKind is Json

// Ground that the shed's walls have to stay off. x and y place its front left corner.
pub data Patch { kind: PatchKind, x: Position, y: Position, width: PatchSide, depth: PatchSide }
pub Patch is Json

pub fn Patch.bounds(self) -> Rect {
  Rect { left: @x, right: @x + @width, front: @y, rear: @y + @depth }
}

pub type Patches = List<Patch> where it.size <= max_patches

// `length` and `breadth` are the least size, in either order, and `eaves` and `peak` the least
// heights. Needs are kept apart from the site, which is all that the city's rules are given.
pub data Needs {
  length: ShedSide? = none,
  breadth: ShedSide? = none,
  eaves: Height? = none,
  peak: Height? = none,
  patches: Patches = [],
}

pub Needs is Json

pub data Plan { site: Site, shed: Shed, needs: Needs = Needs {} }
pub Plan is Json
