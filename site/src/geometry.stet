// The ground, in whole centimetres. x runs from the lot's left boundary and y from its front, as
// seen from the street.
import json { Json }

pub type Side = front | right | rear | left
pub Side is Json

pub table Side.opposite(self) -> Side {
  :front => :rear
  :right => :left
  :rear  => :front
  :left  => :right
}

// Where this side ends up after a quarter turn clockwise, seen from above.
pub table Side.turned(self) -> Side {
  :front => :left
  :left  => :rear
  :rear  => :right
  :right => :front
}

pub fn Side.is_flank(self) -> Bool { self is :left | :right }

// A rectangle that's square to the lot. One whose edges have crossed is empty.
pub data Rect { left: Int, right: Int, front: Int, rear: Int }

pub inline fn Rect.width(self) -> Int { @right - @left }
pub inline fn Rect.depth(self) -> Int { @rear - @front }
pub fn Rect.is_empty(self) -> Bool { @right <= @left or @rear <= @front }

pub inline fn Rect.area(self) -> Int {
  if @is_empty() { 0 } else { @width() * @depth() }
}

pub fn Rect.grown(self, by_length: Int) -> Rect {
  Rect {
    left: @left - by_length,
    right: @right + by_length,
    front: @front - by_length,
    rear: @rear + by_length,
  }
}

pub fn Rect.shifted(self, across: Int, along: Int) -> Rect {
  Rect { left: @left + across, right: @right + across, front: @front + along, rear: @rear + along }
}

pub fn Rect.moved(self, toward: Side, length: Int) -> Rect {
  match toward {
    :left => @shifted(-length, 0)
    :right => @shifted(length, 0)
    :front => @shifted(0, -length)
    :rear => @shifted(0, length)
  }
}

pub fn Rect.overlap(self, other: Rect) -> Rect {
  Rect {
    left: max(@left, other.left),
    right: min(@right, other.right),
    front: max(@front, other.front),
    rear: min(@rear, other.rear),
  }
}

pub fn Rect.encloses(self, inner: Rect) -> Bool {
  @left <= inner.left and inner.right <= @right and @front <= inner.front and inner.rear <= @rear
}

// How far `inner` is from this rectangle's edge on one side. It's negative if it sticks out.
pub fn Rect.distance_inside(self, inner: Rect, side: Side) -> Int {
  match side {
    :front => inner.front - @front
    :right => @right - inner.right
    :rear => @rear - inner.rear
    :left => inner.left - @left
  }
}

// The widest straight passage between two rectangles. If they overlap, it's negative, and is how
// far one would have to slide to come free.
pub inline fn Rect.gap_to(self, other: Rect) -> Int {
  across = max(other.left - @right, @left - other.right)
  along = max(other.front - @rear, @front - other.rear)
  max(across, along)
}
