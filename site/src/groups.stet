// The buildings and the patches, as two groups of pieces that she adds to and removes from.
import ./buildings { with_building, without_building }
import ./patches { with_patch, without_patch }
import ./pieces { Piece }
import ./plan { BuildingKind, PatchKind, Plan, max_buildings, max_patches }

pub table Group | one: Str   | many: Str   | max_size: Int {
  buildings     | "building" | "buildings" | max_buildings
  patches       | "patch"    | "patches"   | max_patches
}

pub type PieceKind = building(BuildingKind) | patch(PatchKind)

pub table PieceKind.label(self) -> Str {
  :building(kind) => kind.label
  :patch(kind)    => kind.label
}

pub table Group.kinds(self) -> List<PieceKind> {
  :buildings => BuildingKind.all.map(it => PieceKind.building(it))
  :patches   => PatchKind.all.map(it => PieceKind.patch(it))
}

pub fn Group.size(self, current: Plan) -> Int {
  match self {
    :buildings => current.site.buildings.size
    :patches => current.needs.patches.size
  }
}

pub fn Group.piece(self, index: Int) -> Piece {
  match self {
    :buildings => :building(index)
    :patches => :patch(index)
  }
}

// The new piece is the last of its group.
pub fn with_piece(current: Plan, new: PieceKind) -> Plan {
  match new {
    :building(kind) => with_building(current, kind)
    :patch(kind) => with_patch(current, kind)
  }
}

pub fn without_piece(current: Plan, group: Group, index: Int) -> Plan {
  match group {
    :buildings => without_building(current, index)
    :patches => without_patch(current, index)
  }
}
