// The things that stand on a plan: the shed, the buildings and the patches.
import ./geometry { Rect }
import ./plan { Plan }

// A building or a patch is known by its place in its list.
pub type Piece = shed | building(Int) | patch(Int)

// The id of its element on the drawing.
pub fn Piece.element_id(self) -> HtmlName {
  match self {
    :shed => "shed"
    :building(index) => "building-{index}"
    :patch(index) => "patch-{index}"
  }
}

pub fn pieces(current: Plan) -> List<Piece> {
  List.filled_by(current.site.buildings.size, index => Piece.building(index))
    + List.filled_by(current.needs.patches.size, index => Piece.patch(index))
    + [Piece.shed]
}

pub fn has_piece(current: Plan, piece: Piece) -> Bool {
  match piece {
    :shed => true
    :building(at) => 0 <= at < current.site.buildings.size
    :patch(at) => 0 <= at < current.needs.patches.size
  }
}

// A patch's edges stand in for walls.
pub fn walls_of(current: Plan, piece: Piece) -> Rect {
  match piece {
    :shed => current.shed.walls()
    :building(index) => current.site.buildings[index].walls()
    :patch(index) => current.needs.patches[index].bounds()
  }
}
