import ./class { club, masters }
import ./rally { Rally }

test "a rival's ghost drives the very roads of the player's rally" {
  (id, rival) =
    each((club(77), Rival.vicar), (club(4242), Rival.baron), (masters(77), Rival.duchess))
  ghost = Ghost.of(rival, id)
  var rally = Rally(id)
  for leg in Leg.all {
    while not rally.run().is_over() {
      controls = rival.controls(rally.run().car, rally.run().stage.road)
      rally.tick(controls)
    }

    expect ghost.trail(leg) == rally.run().trail()
    rally.start_next_stage()
  }

  expect ghost.time() == rally.time()
}
