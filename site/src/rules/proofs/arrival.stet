// Why it's enough to measure the foot at its key points.
part of arrival

proof fn key_points_decide(ground: Ground, layout: Layout, lip: Int) {
  spec edge = layout.end.area_ahead(0, ramp_width)
  spec is_in_yard =
    0 <= edge.left and edge.right <= ground.width and 0 <= edge.near and edge.far <= ground.depth
  spec passes = every point in ground.key_points(edge) {
    -lip <= layout.deck - ground.level_at(point) <= lip
  }

  claim if is_in_yard { passes == meets_the_ground(ground, layout, lip) }

  if is_in_yard and passes {
    prove every right in -ramp_width / 2..=ramp_width / 2 {
      -lip <= layout.deck - ground.level_at(layout.end.offset(0, right: right)) <= lip
    } by {
      stays_between_key_points(
        ground,
        edge,
        layout.end.offset(0, right: right),
        layout.deck - lip,
        layout.deck + lip,
      )
    }
  }

  // The key points are all on the edge.
  prove every point in ground.key_points(edge) {
    point == layout.end.offset(0, right: right_of(layout.end, point))
      and right_of(layout.end, point).abs() <= ramp_width / 2
  }
}
