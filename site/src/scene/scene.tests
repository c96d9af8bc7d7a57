import ../rules/class { RallyNumber, club }
import ../rules/rival { Rival }
import ../rules/stage { Leg, Stage }

// The solids that a driver could see ahead, or to either side in a spin.
fn solids_in_view(scene: Scene, run: Run, ghost: Pose) -> List<Solid> {
  cars = Cars { player: Pose.of(run.car), is_braking: false, ghost, ghost_name: "A ghost" }
  [-1.4, 0.0, 1.4].flat_map(turn => {
    camera = Camera(run.car.place, run.car.course + turn, 1280.0, 800.0, 0.0)
    scene.solids_from_back(camera, cars, run.stage.road, Stretch(run))
  })
}

fn is_near_enough_to_see(place: Vector, run: Run) -> Bool {
  (place - run.car.place).length() < F64(run.stage.sight())
}

// The Vicar is slow, so his calls come late. This calls `look` five times a second.
fn drive_gently(number: RallyNumber, leg: Leg, look: fn(Scene, Run)) {
  var run = Run(Stage(club(number), leg), stage.code_of(club(number)))
  scene = Scene(run)
  while not run.is_over() {
    run.tick(Rival.vicar.controls(run.car, run.stage.road))
    if run.ticks % 20 == 0 { look(scene, run) }
  }
}

test "where the road doubles back, no crowd gives away a jump or a hairpin before its call" {
  var seen = 0
  drive_gently(each(10, 21), :dusk, (scene, run) => {
    uncalled = run.stage.road.notes[run.navigator.calls.size..]
    for solid in solids_in_view(scene, run, Pose.of(run.car)) {
      :prop(i) = solid else continue
      prop = scene.props[i]
      if prop.kind != :spectator or not is_near_enough_to_see(prop.place, run) { continue }
      expect not uncalled.any(note => note.start <= prop.meter < note.end)
      seen += 1
    }
  })

  expect seen > 0
}

test "the ghost shows on the road that's painted, and never out on the moor beyond a hairpin" {
  lead = each(-90, 20, 90)
  var seen = 0
  drive_gently(1, :dawn, (scene, run) => {
    road = run.stage.road
    ghost = Pose.of(car.Car(road, meter: (run.car.meter + lead).clamp(0, road.last_meter())))
    if is_near_enough_to_see(ghost.place, run) and solids_in_view(scene, run, ghost).has(:ghost) {
      expect -44 <= ghost.meter - run.car.meter <= 48
      seen += 1
    }
  })

  expect seen > 0 or lead != 20
}
