// The map's squares, and the directions between them. x grows to the east, and y to the south.

pub const width = 40
pub const height = 17
const square_count = width * height

pub type Column = Int where 0 <= it < width
pub type Row = Int where 0 <= it < height
pub data Spot { x: Column, y: Row }

// Every square, in reading order.
pub const spots: List<Spot> = List.filled_by(square_count, i => nth_spot(i))

fn nth_spot(index: Int) -> Spot { Spot { x: index % width, y: index / width } }

// The ways that the surveyor can go. None is diagonal, so a diagonal crevasse has no gaps. Their
// order decides which of two equally good routes the planner draws.
pub table Direction | dx: Int | dy: Int {
  north             | 0       | -1
  south             | 0       | 1
  west              | -1      | 0
  east              | 1       | 0
}

// The lines along which ice can stretch or crack. On the map, `rising` is / and `falling` is \.
pub table Axis | dx: Int | dy: Int {
  east_west    | 1       | 0
  north_south  | 0       | 1
  rising       | 1       | -1
  falling      | 1       | 1
}

pub table across(axis: Axis) -> Axis {
  :east_west   => :north_south
  :north_south => :east_west
  :rising      => :falling
  :falling     => :rising
}

// Returns none beyond the edge of the map.
pub fn Spot.offset(self, dx: Int, dy: Int) -> Spot? {
  Spot { x: try Column.of(@x + dx), y: try Row.of(@y + dy) }
}

pub fn Spot.next(self, direction: Direction) -> Spot? { @offset(direction.dx, direction.dy) }

pub fn Spot.neighbors(self) -> List<Spot> {
  claim every other in result { (other.x - @x).abs() + (other.y - @y).abs() == 1 }

  Direction.all.filter_map(way => @next(way))
}

pub fn Spot.steps_to(self, other: Spot) -> Int { (@x - other.x).abs() + (@y - other.y).abs() }

// A value for each square.
pub type Grid<T> { cells: List<T> } where cells.size == square_count

pub fn grid_of<T>(value_at: fn(Spot) -> T) -> Grid<T> {
  Grid { cells: List.filled_by(square_count, i => value_at(nth_spot(i))) }
}

pub fn Grid.at(self, spot: Spot) -> read T { @cells[spot.y * width + spot.x] }

pub fn Grid.set(edit self, spot: Spot, take value: T) { @cells[spot.y * width + spot.x] = value }

test "each square has a value of its own" (spot: Spot) {
  expect grid_of(each => each).at(spot) == spot
}

expect Spot { x: 0, y: 0 }.neighbors() == [Spot { x: 0, y: 1 }, Spot { x: 1, y: 0 }]
expect Spot { x: 39, y: 16 }.neighbors() == [Spot { x: 39, y: 15 }, Spot { x: 38, y: 16 }]
