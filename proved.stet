// Laws about several calls, each as a function that makes them. Users can't import this file.
import ./walls { Cell, Race, Wall }

pub type Turn = build(Wall) | move(Int, Cell)

// A search leaves the race exactly as it found it, however deep it goes and whatever is refused.
pub fn search<w, h>(edit race: Race<w, h>, turns: [Turn]) {
  require w > 0, h > 0
  decreases turns.size
  claim identical(race, old race)

  for i, turn in turns {
    invariant identical(race, old race)

    match turn {
      :build(wall) => race.place(wall) catch _ { continue }
      :move(runner, to) => race.move_runner(runner, to) catch _ { continue }
    }

    // allow(deep-input): nothing runs this.
    search(edit race, turns[i + 1..])
    race.undo()
  }
}

// A law is proved for the sizes that something calls it with. These have one word and two.
pub fn on_two_boards(edit small: Race<9, 9>, edit large: Race<11, 14>, turns: [Turn]) {
  search(edit small, turns)
  search(edit large, turns)
}
