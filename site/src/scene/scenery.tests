import ../rules/class { Class, RallyId }
import ../rules/stage { Leg, Stage }

test "nothing stands in the road near the car, and there's some of everything" {
  road = Stage(RallyId { class: each(Class.all), number: each(1..=3) }, each(Leg.all)).road
  props = plant(road)
  expect Set.of(props.map(prop => prop.kind)).size == Kind.all.size
  for prop in props {
    for meter in max(prop.meter - 200, 0)..min(prop.meter + 200, road.slices.size) {
      expect (road.points[meter].place - prop.place).length() > road.wall_distance(meter)
    }
  }
}
