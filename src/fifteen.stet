// The basins to cross, in the order in which they teach the game. src/plan.stet explains a plan.

// `par` is the fewest turns that a crossing can take.
pub data BuiltIn { title: Text, tip: Text, par: Int, plan: Text }

pub const all: List<BuiltIn> = [
  BuiltIn {
    title: "First Fold",
    tip: "Walk into the saucer to tip its flower. Wait for the petals, then cross to the leaf.",
    par: 11,
    plan: """
      %%.......%%
      #%........%
      ##.......##
      #@#A...###>
      ##.......##
      #.........%
      %%.......%%

      A thin W2 N1 S1 E1
      """,
  },
  BuiltIn {
    title: "Which Way?",
    tip: "A flower is tipped the way you walk, but its folds always face the same way.",
    par: 19,
    plan: """
      %%.......%%
      %......##.%
      #......#B..
      #@##A......
      #..##......
      %........%>
      %%%......%#

      A thin S2 E1 E2 W1
      B thin N2 E1 E1 W2
      """,
  },
  BuiltIn {
    title: "Thick and Thin",
    tip: "Thick paper opens slowly and lasts. Thin paper is quick, and soon sinks.",
    par: 20,
    plan: """
      %%.......%%
      #%........%
      #..##B....>
      @###.......
      #..#A......
      #.........%
      %%.....%%%%

      A thin W2 S1 E1
      B thick S5 E3 E3 N3
      """,
  },
  BuiltIn {
    title: "A Gentle Shove",
    tip: "An opening petal pushes a floating flower along. A long petal pushes twice.",
    par: 15,
    plan: """
      %%.......%%
      %.......##>
      #..........
      #@#A.......
      #.#B.......
      #.........%
      %%.......%%

      A thick E3 E4 N3 W3
      B thin W1 N2 N1 S1
      """,
  },
  BuiltIn {
    title: "The Ferry",
    tip: "If the flower that you're on is shoved, you ride along with it.",
    par: 15,
    plan: """
      %%.......%%
      #..#B.....%
      #@##A......
      #..........
      %.......##>
      %.........%
      %%%.....%%%

      A thin W1 E1 S2
      B thick N3 S3 S3 E4
      """,
  },
  BuiltIn {
    title: "Push and Shove",
    tip: "Two flowers can each push the other. Read the order of their folds.",
    par: 14,
    plan: """
      %%.......%%
      #..........
      #........#>
      #...#A.....
      @####B.....
      #.........%
      %%........%

      A thin W1 S1 S1 E1
      B thick W3 N3 N3 E5
      """,
  },
  BuiltIn {
    title: "Elbow Room",
    tip: "A petal with no room waits, and so do all the petals under it.",
    par: 19,
    plan: """
      %%.......%%
      %.........%
      #..........
      #........#>
      ####B......
      #@#A......%
      %%.......%%

      A thin N1 E1 E1 S1
      B thick S3 W3 N5 E5
      """,
  },
  BuiltIn {
    title: "Stepping Out",
    tip: "There's no going back for a saucer once the bridge to it has sunk.",
    par: 11,
    plan: """
      %%........%
      #.........%
      #.........>
      #@A..C.....
      #....#B....
      %.........%
      %%.......%%

      A thin W1 S2 N2 E1
      B thick N3 N3 S3
      C thin E1 E1 W1 W1
      """,
  },
  BuiltIn {
    title: "Long Way Round",
    tip: "Not every flower is for walking on straight away.",
    par: 17,
    plan: """
      %%.......%%
      %..........
      %..........
      #...B......
      #...A......
      @C........%
      #.......##>

      A thick E4 N5 N3 S3
      B thin W1 S1 S1 E1
      C thin W1 N1 N2 S1
      """,
  },
  BuiltIn {
    title: "Crosscurrents",
    tip: "Where you stand when a shove comes decides where you end up.",
    par: 18,
    plan: """
      %%.......%%
      %..........
      #..........
      #...#A.....
      @C...B.....
      #..........
      %%.......#>

      A thick W4 S4 S3 E5
      B thin E2 N1 N1 W2
      C thin W1 E1
      """,
  },
  BuiltIn {
    title: "Slow Boat",
    tip: "Thick paper lasts long enough for a slow ride.",
    par: 25,
    plan: """
      %........#>
      %..........
      #..#A......
      #..#C......
      #..#.B.....
      #@###......
      %%.......%%

      A thick S4 S3 W3 N4
      B thick N3 E3 E3 W3
      C thin N1 E1 S1 W1
      """,
  },
  BuiltIn {
    title: "Double Back",
    tip: "The way forward may begin with a step back.",
    par: 22,
    plan: """
      %%.......%%
      #.........%
      #@##B......
      #......CA..
      %..........
      %..........
      %%%.......>

      A thick W3 W4 S4 S4
      B thin W1 E1 E2
      C thick N3 N3 E3
      """,
  },
  BuiltIn {
    title: "Full Bloom",
    tip: "Four flowers share the water. Watch whose petal opens first.",
    par: 16,
    plan: """
      %%.......%%
      #.......B..
      #..........
      #@##D......
      #...AC....>
      %..........
      %%%......%%

      A thick E4 E4 W4
      B thin W1 S1 S1 N2
      C thin W2 N1 N1 S2
      D thin W1 E2 S1 S2
      """,
  },
  BuiltIn {
    title: "Lily Waltz",
    tip: "Let the flowers pass you from one to the next.",
    par: 23,
    plan: """
      %........%%
      #....B..A..
      #@D..C.....
      #.........>
      %..........
      %..........
      %%%......%%

      A thin E2 W1 W2 S1
      B thick S3 S3 E3 N5
      C thick W4 E3 N5 S3
      D thin W1 N1 S2
      """,
  },
  BuiltIn {
    title: "The Far Rim",
    tip: "Use all that you know about paper.",
    par: 25,
    plan: """
      %%.......%%
      #..........
      @D.........
      #...A..C...
      %...B......
      %..........
      %%........>

      A thick S3 E3 N3 W4
      B thick W3 N5 E4 E3
      C thick W4 S3 N3
      D thin W1 S1 S2 E2 N1
      """,
  },
]
