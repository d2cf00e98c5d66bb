part of tracer

proof fn tree_loses_no_arrival(tracer: Tracer, nearby: [Size], listener: Position) {
  require is_permutation(
    nearby,
    range_list(0, tracer.emitters.size)
      .filter(item => tracer.emitter_tree.boxes[item].is_near(listener.spot, tracer.reach)),
  )

  claim is_permutation(
    nearby.filter_map(
      item => arrival_from(tracer.emitters[item], listener, tracer.reach, tracer.obstacles)
    ),
    tracer.arrivals_one_by_one(listener),
  )

  spec in_order = range_list(0, tracer.emitters.size)
    .filter(item => tracer.emitter_tree.boxes[item].is_near(listener.spot, tracer.reach))
  permutation_filter_map(nearby, in_order, item => if tracer.emitters.get(item) is some(emitter) {
    arrival_from(emitter, listener, tracer.reach, tracer.obstacles)
  } else {
    none
  })

  first_arrivals_are_near(tracer, tracer.emitters.size, listener)
}

proof fn first_arrivals_are_near(tracer: Tracer, count: Int, listener: Position) {
  require 0 <= count <= tracer.emitters.size

  claim identical(
    range_list(0, count)
      .filter(item => tracer.emitter_tree.boxes[item].is_near(listener.spot, tracer.reach))
      .filter_map(
        item => arrival_from(tracer.emitters[item], listener, tracer.reach, tracer.obstacles)
      ),
    tracer.emitters[..count].filter_map(
      emitter => arrival_from(emitter, listener, tracer.reach, tracer.obstacles)
    ),
  )

  if count > 0 { first_arrivals_are_near(tracer, count - 1, listener) }
}

proof fn permutation_filter_map<T: Exact, U: Exact>(a: [T], b: [T], f: fn(T) -> U?) {
  require is_permutation(a, b)

  claim is_permutation(a.filter_map(f), b.filter_map(f))

  prove every value in a.filter_map(f) + b.filter_map(f) {
    a.filter_map(f).count_of(value) == b.filter_map(f).count_of(value)
  } by {
    // Each side is a count of the items that give the value, which no order changes.
    count_of_filter_map(a, f, value)
    count_of_filter_map(b, f, value)  // The prover could do without this half.
  }
}

proof fn count_of_filter_map<T: Exact, U: Exact>(items: [T], f: fn(T) -> U?, value: U) {
  claim items.filter_map(f).count_of(value) == items.count(item => identical(f(item), some(value)))

  if items.size > 0 { count_of_filter_map(items[..items.size - 1], f, value) }
}

proof fn no_loss_in_full_view(
  tracer: Tracer,
  reading: Reading,
  listener: Position,
  indicator: Indicator,
) {
  require reading.itemizes(tracer.arrivals_one_by_one(listener), indicator)

  claim tracer.credits_only_what_hides(reading, listener)

  prove every leader in reading.leading {
    if tracer.is_in_full_view(leader.source, listener) { leader.shielding_loss == 0 }
  } by {
    spec own = readings.from_source(tracer.arrivals_one_by_one(listener), leader.source)
    sum_same(
      own,
      arrival => arrival.heard[Int(indicator)],
      arrival => arrival.unshielded[Int(indicator)],
    )
  }
}
