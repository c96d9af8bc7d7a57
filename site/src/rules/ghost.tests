import ./class { club }
import ./rally { Rally }

test "a rival's ghost drives the very roads of the player's rally" {
  (number, rival) = each((77, Rival.vicar), (4242, Rival.baron))
  ghost = Ghost.of(rival, club(number))
  var rally = Rally(club(number))
  for leg in Leg.all {
    while not rally.run().is_over() {
      controls = rival.controls(rally.run().car, rally.run().stage.road)
      rally.tick(controls)
    }

    expect ghost.trail(leg) == rally.run().trail()
    rally.start_next_stage()
  }

  expect ghost.time() == rally.time()
}
