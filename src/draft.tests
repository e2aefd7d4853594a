import ./moves

test "a plan gives the ground, the beetle and each flower's folds" {
  pond = moves.start("..%>\n@A.#\n\nA thick W3 E4 E5")
  expect pond.water.terrain.rows
    == [[:water, :water, :reeds, :leaf], [:stone, :saucer, :water, :stone]]
  expect pond.beetle == Square { x: 0, y: 1 } and pond.dry[0].saucer == Square { x: 1, y: 1 }
  expect pond.dry[0].bud.paper == :thick
  expect pond.dry[0].bud.creases.map(crease => (crease.side, crease.reach, crease.turns))
    == [(:west, 1, 3), (:east, 1, 4), (:east, 2, 5)]
}

test "the dry flowers are in the order of their letters, wherever they are on the map" {
  pond = moves.start("CA\n@B\n\nB thin E1\nC thin E1\nA thin E1")
  expect pond.dry.map(flower => (flower.bud.name, flower.saucer.x, flower.saucer.y))
    == [('A', 1, 0), ('B', 1, 1), ('C', 0, 0)]
}
