part of noise

proof fn tree_loses_no_energy(
  scene: Scene,
  nearby: [Size],
  listener: Position,
  indicator: Indicator,
) {
  require is_permutation(
    nearby,
    range_list(0, scene.emitters.size)
      .filter(item => scene.emitter_tree.boxes[item].is_near(listener.spot, scene.reach)),
  )

  claim nearby.sum(
    item => energy_from(scene.emitters[item], listener, indicator, scene.reach, scene.obstacles)
  ) == scene.energy_at(listener, indicator)
}

// Adding a segment, anywhere in the list, never lowers any level at any listener.
pub proof fn adding_a_source_never_lowers_a_level(
  segments: [Segment],
  more_segments: [Segment],
  added: Size,
  buildings: [Building],
  barriers: [Barrier],
  reach: F64,
  listeners: [Listener],
  ranked_by: Indicator,
  leaders: u32,
  at: Size,
  indicator: Indicator,
) {
  require added < more_segments.size, identical(segments, more_segments.without(added))
  require at < listeners.size

  claim if Scene.new(segments, buildings, barriers, reach) returns before
      and Scene.new(more_segments, buildings, barriers, reach) returns after
      and before.listen(listeners, ranked_by, leaders) returns quieter
      and after.listen(listeners, ranked_by, leaders) returns louder {
    quieter[at].levels.at(indicator) <= louder[at].levels.at(indicator)
  }

  if Scene.new(segments, buildings, barriers, reach) returns before
      and Scene.new(more_segments, buildings, barriers, reach) returns after
      and listeners[at].position() returns position {
    prove identical(before.emitters, after.emitters.without(added))
    decibels.more_energy_is_never_quieter(
      before.energy_at(position, indicator),
      after.energy_at(position, indicator),
    )
  }
}
