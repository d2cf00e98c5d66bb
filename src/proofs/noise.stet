part of noise

import ../propagation { Emitter }
import ../tracer { arrival_from }

// Adding a segment, anywhere in the list, never lowers any level at any listener.
pub proof fn adding_a_source_never_lowers_a_level(
  segments: [Segment],
  more_segments: [Segment],
  added: Size,
  buildings: [Building],
  barriers: [Barrier],
  reach: F64,
  listeners: [Listener],
  indicator_byte: u8,
  leaders: u32,
  at: Size,
  indicator: Indicator,
) {
  require added < more_segments.size, identical(segments, more_segments.without(added))
  require at < listeners.size

  claim if Scene.new(segments, buildings, barriers, reach) returns before
      and Scene.new(more_segments, buildings, barriers, reach) returns after
      and before.listen(listeners, indicator_byte, leaders) returns quieter
      and after.listen(listeners, indicator_byte, leaders) returns louder {
    quieter[at].levels.at(indicator) <= louder[at].levels.at(indicator)
  }

  if Scene.new(segments, buildings, barriers, reach) returns before
      and Scene.new(more_segments, buildings, barriers, reach) returns after
      and listeners[at].position() returns position {
    prove identical(before.tracer.emitters, after.tracer.emitters.without(added))
    a_segment_takes_nothing_away(after.tracer, after.tracer.emitters, added, position, indicator)
    decibels.more_energy_is_never_quieter(
      total(before.tracer.arrivals_one_by_one(position), indicator),
      total(after.tracer.arrivals_one_by_one(position), indicator),
    )
  }
}

proof fn a_segment_takes_nothing_away(
  tracer: Tracer,
  emitters: [Emitter],
  added: Size,
  listener: Position,
  indicator: Indicator,
) {
  require added < emitters.size

  spec fewer = emitters.without(added)
    .filter_map(emitter => arrival_from(emitter, listener, tracer.reach, tracer.obstacles))
  spec more =
    emitters.filter_map(emitter => arrival_from(emitter, listener, tracer.reach, tracer.obstacles))

  claim total(fewer, indicator) <= total(more, indicator)

  spec last = emitters.size - 1
  if added < last {
    a_segment_takes_nothing_away(tracer, emitters[..last], added, listener, indicator)
  }
}

// Buildings and barriers that interrupt no path to a listener leave its levels as they'd be with
// none at all.
pub proof fn walls_that_interrupt_no_path_change_no_level(
  segments: [Segment],
  buildings: [Building],
  barriers: [Barrier],
  reach: F64,
  listeners: [Listener],
  indicator_byte: u8,
  leaders: u32,
  at: Size,
  indicator: Indicator,
) {
  require at < listeners.size

  claim if Scene.new(segments, [], [], reach) returns open
      and Scene.new(segments, buildings, barriers, reach) returns built
      and open.listen(listeners, indicator_byte, leaders) returns before
      and built.listen(listeners, indicator_byte, leaders) returns after
      and every segment in segments {
        built.tracer.is_in_full_view(segment.source, listeners[at].position())
      } {
    after[at].levels.at(indicator) == before[at].levels.at(indicator)
  }

  if Scene.new(segments, [], [], reach) returns open
      and Scene.new(segments, buildings, barriers, reach) returns built
      and listeners[at].position() returns position
      and open.tracer.hears_all_in_reach(position)
      and built.tracer.hears_all_in_reach(position)
      and every segment in segments { built.tracer.is_in_full_view(segment.source, position) } {
    prove identical(open.tracer.emitters, built.tracer.emitters)
    clear_segments_sound_alike(open.tracer, built.tracer, open.tracer.emitters, position, indicator)
  }
}

proof fn clear_segments_sound_alike(
  one: Tracer,
  other: Tracer,
  emitters: [Emitter],
  listener: Position,
  indicator: Indicator,
) {
  require one.reach == other.reach
  require every emitter in emitters {
    one.hears(emitter, listener)
      and other.hears(emitter, listener)
      and one.obstacles.leave_clear(emitter.fan_to(listener))
      and other.obstacles.leave_clear(emitter.fan_to(listener))
  }

  spec in_one =
    emitters.filter_map(emitter => arrival_from(emitter, listener, one.reach, one.obstacles))
  spec in_other =
    emitters.filter_map(emitter => arrival_from(emitter, listener, other.reach, other.obstacles))

  claim total(in_one, indicator) == total(in_other, indicator)

  if emitters.last() is some(last) {
    propagation.walls_that_hide_nothing_are_ignored(
      last, listener, one.reach, one.obstacles, other.obstacles,
    )
    clear_segments_sound_alike(one, other, emitters[..emitters.size - 1], listener, indicator)
  }
}
