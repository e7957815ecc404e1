// Drawings to start from.
import ./captions { Captions, no_captions }
import ./drawing { Drawing }

pub table Sample | label: Str | message: Str {
  cake           | "Cake"     | "Forty looks good on you. Happy birthday!"
  letter         | "Letter"   | "You worked that out. I knew you would."
  parcel         | "Parcel"   | "Her name is Biscuit, and she arrives on Saturday."
  hat            | "Top hat"  | "Two tickets to the magic show. You're taking me."
  nest           | "Nest"     | "Twins, due in June. Start knitting."
}

pub fn Sample.drawing(self) -> Drawing {
  text = match self {
    :cake => cake
    :letter => letter
    :parcel => parcel
    :hat => hat
    :nest => nest
  }

  Drawing.parse(text) else panic("a sample is a square of symbols")
}

pub fn Sample.captions(self) -> Captions {
  if self == :nest { ["Someone new is on the way.", "Make that two.", ""] } else { no_captions }
}

const cake = """
  ...#..#..#...
  .............
  ...#..#..#...
  ...#..#..#...
  .###########.
  .#.........#.
  .#.@o@o@@@.#.
  .#.@o@o@o@.#.
  .#.@@@o@o@.#.
  .#.oo@o@o@.#.
  .#.oo@o@@@.#.
  .#.........#.
  #############
  """

const letter = """
  ..o@@o@@o..
  ..@@@@@@@..
  ..@@@@@@@..
  ..o@@@@@o..
  #..o@@@o..#
  ##..o@o..##
  #.#.....#.#
  #..#...#..#
  #...###...#
  #.........#
  ###########
  """

const parcel = """
  ...@ooooo@...
  ...@@ooo@@...
  ...@@@@@@@...
  ...@o@@@o@...
  #..@@@o@@@..#
  .#.o@@@@@o.#.
  ..#.......#..
  ..#########..
  ..#...#...#..
  ..#########..
  ..#...#...#..
  ..#...#...#..
  ..#########..
  """

const hat = """
  ....@@ooo@@....
  ....@@ooo@@..#.
  .#..@@ooo@@.###
  ###.@@@@@@@..#.
  .#..@o@@@o@....
  ....@@@o@@@....
  ....o@@@@@o....
  ...............
  .#############.
  ...#########...
  ...#.......#...
  ...#########...
  ...#########...
  ...#########...
  ...#########...
  """

const nest = """
  ......#.#......
  ......###......
  .......#.......
  .o@@@oo.bbBBBb.
  .o@o@@@.BBBbBb.
  .o@@@oo.bbBBBb.
  .@@@@oo.bbBBBB.
  .@@@@@o.bBBBBB.
  ###############
  ###.###.###.###
  .####.###.####.
  ..###########..
  ....#######...#
  .......##....#.
  #############..
  """
