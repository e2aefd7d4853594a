// Plans and scores that several tests use.
import ./bests { Bests }

// Returns these bests in the fifteen basins, each of which is given by its index.
pub fn scored(pairs: List<(Size, Size)>) -> Bests { Bests { turns_by_basin: Map.of_pairs(pairs) } }

// One flower makes a bridge along a single row. Its par is 6.
pub const bridge = "@A...>\n\nA thin W2 E2"

// Its par is 12.
pub const side_step = """
  %%.......%%
  %.........%
  @#A...#....
  %.....B....
  %..........
  %.........%
  %%....>..%%

  A thin W1 E1
  B thick N3 S3

  """

// It has over two million positions, and its leaf is walled in.
pub const walled_in = """
  ...........
  ...........
  ....A#B....
  ....#@#....
  ....C#D....
  .........%%
  .........%>

  A thick W3 N3 E3 S3
  B thick E3 N3 W3 S3
  C thick W3 S3 E3 N3
  D thick E3 S3 W3 N3

  """

// Its four flowers can shove each other in one turn, as some of them sink.
pub const busy = """
  ...........
  ...........
  ....A@C....
  ....B#D....
  .....>.....
  ...........
  ...........

  A thin W2 W2 S2
  B thin W2 W2 E2 S2 N1
  C thick E5 E5 S4
  D thick E4 E4 N3

  """

// It has no flowers, and its par is 1.
pub const one_step = """
  @>.........
  ...........
  ...........
  ...........
  ...........
  ...........
  ...........


  """

// This is `walled_in` with its leaf moved next to the beetle, so its par is 2.
pub const nearly_too_hard = """
  ...........
  ...........
  ....A#B....
  ....#@#>...
  ....C#D....
  .........%%
  .........%%

  A thick W3 N3 E3 S3
  B thick E3 N3 W3 S3
  C thick W3 S3 E3 N3
  D thick E3 S3 W3 N3

  """

// These keys open `nearly_too_hard` in the workshop, and edit it into `walled_in`. They move the
// leaf to the corner, and paint water over the stone that it leaves behind.
pub const wall_in_keys = "e" + "dddddsss>" + "wwwaaa."

// Tipped to the east, D makes a bridge to the leaf. Once it's tipped to the south, there are too
// many positions to search.
pub const hard_after_a_slip = """
  ...........
  ...........
  ....A#B....
  ....#@#....
  ....C#D...>
  ...........
  ...........

  A thick W3 N3 E3 S3
  B thick E3 N3 W3 S3
  C thick W3 S3 E3 N3
  D thick E3 S3 W3 N3

  """
