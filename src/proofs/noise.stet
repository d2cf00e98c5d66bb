part of noise

proof fn tree_loses_no_arrival(scene: Scene, nearby: [Size], listener: Position) {
  require is_permutation(
    nearby,
    range_list(0, scene.emitters.size)
      .filter(item => scene.emitter_tree.boxes[item].is_near(listener.spot, scene.reach)),
  )

  claim is_permutation(
    nearby.filter_map(
      item => arrival_from(scene.emitters[item], listener, scene.reach, scene.obstacles)
    ),
    scene.arrivals_one_by_one(listener),
  )

  spec in_order = range_list(0, scene.emitters.size)
    .filter(item => scene.emitter_tree.boxes[item].is_near(listener.spot, scene.reach))
  permutation_filter_map(nearby, in_order, item => if scene.emitters.get(item) is some(emitter) {
    arrival_from(emitter, listener, scene.reach, scene.obstacles)
  } else {
    none
  })

  first_arrivals_are_near(scene, scene.emitters.size, listener)
}

proof fn first_arrivals_are_near(scene: Scene, count: Int, listener: Position) {
  require 0 <= count <= scene.emitters.size

  claim identical(
    range_list(0, count)
      .filter(item => scene.emitter_tree.boxes[item].is_near(listener.spot, scene.reach))
      .filter_map(
        item => arrival_from(scene.emitters[item], listener, scene.reach, scene.obstacles)
      ),
    scene.emitters[..count].filter_map(
      emitter => arrival_from(emitter, listener, scene.reach, scene.obstacles)
    ),
  )

  if count > 0 { first_arrivals_are_near(scene, count - 1, listener) }
}

proof fn permutation_filter_map<T: Exact, U: Exact>(a: [T], b: [T], f: fn(T) -> U?) {
  require is_permutation(a, b)

  claim is_permutation(a.filter_map(f), b.filter_map(f))

  prove every value in a.filter_map(f) + b.filter_map(f) {
    a.filter_map(f).count_of(value) == b.filter_map(f).count_of(value)
  } by {
    // Each side is a count of the items that give the value, which no order changes.
    count_of_filter_map(a, f, value)
    count_of_filter_map(b, f, value)  // The prover could do without this half.
  }
}

proof fn count_of_filter_map<T: Exact, U: Exact>(items: [T], f: fn(T) -> U?, value: U) {
  claim items.filter_map(f).count_of(value) == items.count(item => identical(f(item), some(value)))

  if items.size > 0 { count_of_filter_map(items[..items.size - 1], f, value) }
}

// Adding a segment, anywhere in the list, never lowers any level at any listener.
pub proof fn adding_a_source_never_lowers_a_level(
  segments: [Segment],
  more_segments: [Segment],
  added: Size,
  buildings: [Building],
  barriers: [Barrier],
  reach: F64,
  listeners: [Listener],
  ranked_by: u8,
  leaders: u32,
  at: Size,
  indicator: Indicator,
) {
  require added < more_segments.size, identical(segments, more_segments.without(added))
  require at < listeners.size

  claim if Scene.new(segments, buildings, barriers, reach) returns before
      and Scene.new(more_segments, buildings, barriers, reach) returns after
      and before.listen(listeners, ranked_by, leaders) returns quieter
      and after.listen(listeners, ranked_by, leaders) returns louder {
    quieter[at].levels.at(indicator) <= louder[at].levels.at(indicator)
  }

  if Scene.new(segments, buildings, barriers, reach) returns before
      and Scene.new(more_segments, buildings, barriers, reach) returns after
      and listeners[at].position() returns position {
    prove identical(before.emitters, after.emitters.without(added))
    a_segment_takes_nothing_away(after, after.emitters, added, position, indicator)
    decibels.more_energy_is_never_quieter(
      total(before.arrivals_one_by_one(position), indicator),
      total(after.arrivals_one_by_one(position), indicator),
    )
  }
}

proof fn a_segment_takes_nothing_away(
  scene: Scene,
  emitters: [Emitter],
  added: Size,
  listener: Position,
  indicator: Indicator,
) {
  require added < emitters.size

  spec fewer = emitters.without(added)
    .filter_map(emitter => arrival_from(emitter, listener, scene.reach, scene.obstacles))
  spec more =
    emitters.filter_map(emitter => arrival_from(emitter, listener, scene.reach, scene.obstacles))

  claim total(fewer, indicator) <= total(more, indicator)

  spec last = emitters.size - 1
  if added < last {
    a_segment_takes_nothing_away(scene, emitters[..last], added, listener, indicator)
  }
}

proof fn no_loss_in_full_view(
  scene: Scene,
  reading: Reading,
  listener: Position,
  indicator: Indicator,
) {
  require reading.itemizes(scene.arrivals_one_by_one(listener), indicator)

  claim scene.credits_only_what_hides(reading, listener)

  prove every leader in reading.leading {
    if scene.is_in_full_view(leader.source, listener) { leader.shielding_loss == 0 }
  } by {
    spec own = readings.from_source(scene.arrivals_one_by_one(listener), leader.source)
    sum_same(
      own,
      arrival => arrival.heard[Int(indicator)],
      arrival => arrival.unshielded[Int(indicator)],
    )
  }
}

// Buildings and barriers that interrupt no path to a listener leave its levels as they'd be with
// none at all.
pub proof fn walls_that_interrupt_no_path_change_no_level(
  segments: [Segment],
  buildings: [Building],
  barriers: [Barrier],
  reach: F64,
  listeners: [Listener],
  ranked_by: u8,
  leaders: u32,
  at: Size,
  indicator: Indicator,
) {
  require at < listeners.size

  claim if Scene.new(segments, [], [], reach) returns open
      and Scene.new(segments, buildings, barriers, reach) returns built
      and open.listen(listeners, ranked_by, leaders) returns before
      and built.listen(listeners, ranked_by, leaders) returns after
      and every segment in segments {
        built.is_in_full_view(segment.source, listeners[at].position())
      } {
    after[at].levels.at(indicator) == before[at].levels.at(indicator)
  }

  if Scene.new(segments, [], [], reach) returns open
      and Scene.new(segments, buildings, barriers, reach) returns built
      and listeners[at].position() returns position
      and open.hears_all_in_reach(position)
      and built.hears_all_in_reach(position)
      and every segment in segments { built.is_in_full_view(segment.source, position) } {
    prove identical(open.emitters, built.emitters)
    clear_segments_sound_alike(open, built, open.emitters, position, indicator)
  }
}

proof fn clear_segments_sound_alike(
  one: Scene,
  other: Scene,
  emitters: [Emitter],
  listener: Position,
  indicator: Indicator,
) {
  require one.reach == other.reach
  require every emitter in emitters {
    one.hears(emitter, listener)
      and other.hears(emitter, listener)
      and one.obstacles.leave_clear(emitter.fan_to(listener))
      and other.obstacles.leave_clear(emitter.fan_to(listener))
  }

  spec in_one =
    emitters.filter_map(emitter => arrival_from(emitter, listener, one.reach, one.obstacles))
  spec in_other =
    emitters.filter_map(emitter => arrival_from(emitter, listener, other.reach, other.obstacles))

  claim total(in_one, indicator) == total(in_other, indicator)

  if emitters.last() is some(last) {
    propagation.walls_that_hide_nothing_are_ignored(
      last, listener, one.reach, one.obstacles, other.obstacles,
    )
    clear_segments_sound_alike(one, other, emitters[..emitters.size - 1], listener, indicator)
  }
}
