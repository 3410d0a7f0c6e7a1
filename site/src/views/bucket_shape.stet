// Where things go in the bucket diagram, in the units of its viewBox.

pub const width = 480
pub const middle = 288.0
pub const rim = 52.0
pub const label_gap = 38.0
pub const label_edge = 134.0

const rim_radius = 98.0
const floor_radius = 76.0

// The bucket gets taller when there are many labels to fit beside it. `capacity` is the mass of
// water that would reach the rim.
pub data Shape { floor: F64, capacity: F64 }

pub fn Shape.new(most_water: Int, label_count: Int) -> Shape {
  Shape {
    floor: rim + max(250.0, F64(label_count) * label_gap),
    capacity: max(1.0, F64(most_water) * 1.08),
  }
}

pub fn Shape.depth(self) -> F64 { @floor - rim }

pub fn Shape.height_of(self, mass: Int) -> F64 { F64(mass) / @capacity * @depth() }

pub fn Shape.level_of(self, mass: Int) -> F64 { @floor - @height_of(mass) }

pub fn Shape.radius_at(self, y: F64) -> F64 {
  floor_radius + (rim_radius - floor_radius) * (@floor - y) / @depth()
}

pub fn Shape.outline(self) -> Text {
  (left, right) = (middle - floor_radius, middle + floor_radius)
  "M{middle - rim_radius} {rim} L{left - 1.0} {@floor - 8.0} Q{left} {@floor} {left + 8.0} {@floor} "
    + "H{right - 8.0} Q{right} {@floor} {right + 1.0} {@floor - 8.0} L{middle + rim_radius} {rim}"
}

// A stream from a label to its layer. It ends behind the bucket's wall.
pub fn Shape.stream(self, label_y: F64, from: Int, to: Int) -> Text {
  bottom = @level_of(from)
  top = min(@level_of(to), bottom - 1.5)
  half = ((bottom - top) / 2.0).clamp(1.0, 14.0)
  (start, end) = (label_edge + 10.0, middle - @radius_at(top))
  bend = (start + end) / 2.0
  "M{start} {label_y - half} C{bend} {label_y - half} {bend} {top} {end} {top} H{middle} "
    + "V{bottom} H{end} C{bend} {bottom} {bend} {label_y + half} {start} {label_y + half} Z"
}
