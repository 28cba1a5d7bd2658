// A race's position, apart from how it was reached.
part of walls

// The walls that stand, and each runner's cell in the order of the setup's runners.
pub data Position { walls: List<Wall>, cells: List<Cell> }

// The walls come by shape, then by y and then by x, so two positions that were read are equal
// exactly if they're the same.
pub fn Race.read_position(self) -> Position {
  require w > 0

  Position {
    walls: @walls.sorted_by(wall => (wall.shape, wall.y, wall.x)),
    cells: List.filled_by(@routes.size, runner => @position(runner)),
  }
}

// A number for the position, which is the same in every race that has this size of board and this
// setup, on any machine. Two different positions can have the same key, as rarely as two random
// numbers are equal. Any of its bits will do for a table's index.
pub inline fn Race.key(self) -> u64 { keys.key_of(@key_sum) }
