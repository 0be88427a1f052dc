// Fits a plan to its drawing. The front street is at the bottom, so y is turned over.
import ./geometry { Rect }
import ./pieces { pieces, walls_of }
import ./plan { Plan }

// The longer side of the lot is drawn this long, with a margin round it for streets and labels.
const longest = 460.0
const margin = 70.0
const bare_rear_margin = 44.0

pub data Point { x: F64, y: F64 }
pub data Area { x: F64, y: F64, width: F64, height: F64 }

pub fn Area.middle(self) -> Point { Point { x: @x + @width / 2.0, y: @y + @height / 2.0 } }

pub fn Area.around(middle: Point, width: F64, height: F64) -> Area {
  Area { x: middle.x - width / 2.0, y: middle.y - height / 2.0, width, height }
}

pub fn Area.meets_any(self, others: [Area]) -> Bool {
  others.any(it => it.x - @width < @x < it.x + it.width and it.y - @height < @y < it.y + it.height)
}

// `scale` is the drawing's units to a centimetre, and `origin` is the lot's front left corner.
// `far_corner` is its rear right one, or beyond that if something sticks out.
pub data Frame { width: F64, height: F64, scale: F64, origin: Point, far_corner: Point }

pub fn Frame.around(current: Plan) -> Frame {
  lot = current.site.lot

  // Any piece can stick out of the lot, and the drawing has to take it in.
  var width: Int = lot.width, depth: Int = lot.depth
  for piece in pieces(current) {
    width = max(width, walls_of(current, piece).right)
    depth = max(depth, walls_of(current, piece).rear)
  }

  scale = longest / F64(max(width, depth))
  bottom = F64(depth) * scale + if lot.has_rear_street { margin } else { bare_rear_margin }
  Frame {
    width: F64(width) * scale + 2.0 * margin,
    height: bottom + margin,
    scale,
    origin: Point { x: margin, y: bottom },
    far_corner: Point { x: margin + F64(width) * scale, y: bottom - F64(depth) * scale },
  }
}

pub fn Frame.point(self, x: Int, y: Int) -> Point {
  Point { x: @origin.x + F64(x) * @scale, y: @origin.y - F64(y) * @scale }
}

pub fn Frame.area(self, rect: Rect) -> Area {
  corner = @point(rect.left, rect.rear)
  Area {
    x: corner.x,
    y: corner.y,
    width: F64(max(rect.width(), 0)) * @scale,
    height: F64(max(rect.depth(), 0)) * @scale,
  }
}
