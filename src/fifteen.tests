import ./basin { Basin }
import ./design
import ./palette
import ./plain { Game }
import ./solver

test "every basin can be crossed in its par, and no faster" {
  basin = Basin.built_in(each(0..all.size))
  var pond = basin.start()
  route = solver.shortest_route(pond) else panic("{basin.title} can't be crossed")
  expect route.size == basin.par
  for move in route { _ = pond.play(move) }
  expect pond.outcome() == :crossed and pond.dry.is_empty()
}

test "every basin is the same size, and has a flower on each saucer" {
  pond = Basin.built_in(each(0..all.size)).start()
  rows = pond.water.terrain.rows
  expect rows.size == design.height and rows.all(row => row.size == design.width)
  expect rows.sum(row => row.count(ground => ground is :saucer)) == pond.dry.size
  expect Set.of(pond.dry.map(flower => flower.saucer)).size == pond.dry.size
}

// A crease's label has only its color to say whose it is.
test "no two flowers in a basin have the same color" {
  dry = Basin.built_in(each(0..all.size)).start().dry
  expect Set.of(dry.map(flower => palette.paper(flower.bud.value))).size == dry.size
}

test "after the first three basins, the shortest way across takes a shove" {
  index = each(0..all.size)
  var pond = Basin.built_in(index).start(), shoves = 0
  for move in solver.shortest_route(pond) else panic("it can't be crossed") {
    shoves += pond.play(move).count(event => event is :shoved(_, _, _))
  }

  expect (shoves > 0) == (index >= 3)
}

test "the plain model agrees with every par" {
  set_time_limit(120s)
  basin = all[each(0..all.size)]
  expect plain.fewest_turns(Game(basin.plan)) == basin.par
}
