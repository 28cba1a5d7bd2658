// A race's position, apart from how it was reached.
part of walls

// The walls that stand, and each runner's cell in the order of the setup's runners.
pub data Position { walls: List<Wall>, cells: List<Cell> }

// The walls come by shape, then by y and then by x, so two positions that were read are equal
// exactly if they're the same.
pub fn Race.read_position(self) -> Position {
  require w > 0

  Position {
    walls: @walls.sorted_by(wall => (wall.shape, wall.y, wall.x)),
    cells: List.filled_by(@routes.size, runner => @position(runner)),
  }
}
