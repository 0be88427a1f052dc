// The small parts that the drawings share.
import ./frame { Area, Point }

pub view Rectangle(area: Area, ...rect) {
  <rect x={area.x} y={area.y} width={area.width} height={area.height} .../>
}

pub view Stroke(from: Point, to: Point, ...line) {
  <line x1={from.x} y1={from.y} x2={to.x} y2={to.y} .../>
}

// Some words on a rounded plate, so that they can be read over anything.
pub view Tag(at: Point, words: Str, ...g) {
  width = F64(words.char_count()) * 7.0 + 10.0

  <g ...>
    <rect class="plate" x={at.x - width / 2.0} y={at.y - 10.0} width={width} height="20" rx="10"/>
    <text class="plate-words" x={at.x} y={at.y}>{words}</text>
  </g>
}

// A level or upright line with a tick at each end, and its length.
pub view Dimension(from: Point, to: Point, label_at: Point, words: Str, ...g) {
  (dx, dy) = if from.y == to.y { (0.0, 4.0) } else { (4.0, 0.0) }

  <g ...>
    <Stroke from={from} to={to}/>
    for i, end in [from, to] key i {
      <line x1={end.x - dx} y1={end.y - dy} x2={end.x + dx} y2={end.y + dy}/>
    }
    <Tag at={label_at} words={words}/>
  </g>
}

pub fn halfway(from: Point, to: Point) -> Point {
  Point { x: (from.x + to.x) / 2.0, y: (from.y + to.y) / 2.0 }
}
