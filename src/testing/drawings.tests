// Drawings that the tests of the command share. Only the first three can be tied.

pub const chevron = """
  Y = gold
  R Y R
   R R
  B R B
   B B
  Y B Y
   Y Y
  """

pub const daisy = "B B B B\n B W B\nB W W B\n W Y W\nB W W B\n B W B\nB B B B\n B B B"

pub const dots = "# Any color will do at the dots\nw = #fff3dc\n\nR . R\n W W\n. B .\n W W\n"

pub const four_colors_on_three_strings = "R\n G\nB\n Y"

pub const tulip = """
  # A tulip
  R = crimson
  W = #fff3dc

  W W W W
   W R W
  W R R W
   R R R
  W R R W
   W G W
  W G G W
   W G W
  W W W W
   W W W
  """

pub const poppy = "G G G G\n G R G\nR R R R\n R K R\nR R R R\n G R G\nG G G G\n G G G"

pub const bow = "W R R W\n B R B\nB B B B\n B R B\nW W W W\n W R W"

pub const beads = "W W W\n W W\nW R W\n W W\nW G W\n W W\nW B W\n W W\nW Y W\n W W\n"
