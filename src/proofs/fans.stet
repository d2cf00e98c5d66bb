part of fans

proof fn four_ramps_decide(fan: Fan, mark: Mark, wall: Wall) {
  spec eye = fan.listener.spot
  spec right = wall.ends_from(eye).0
  spec left = wall.ends_from(eye).1
  spec in_front = side(right, left, eye)
  spec behind = paths.blend(-side(right, left, fan.start), -side(right, left, fan.end), mark, marks)

  claim fan.is_hidden(mark, wall)
    == (in_front != 0
      and behind > 0
      and in_front * marks * (wall.height - fan.height)
          + behind * (wall.height - fan.listener.height)
        > 0
      and paths.blend(side(eye, right, fan.start), side(eye, right, fan.end), mark, marks) >= 0
      and paths.blend(side(eye, fan.start, left), side(eye, fan.end, left), mark, marks) >= 0)
}

proof fn products_rise(less: Int, more: Int, factor: Int) {
  require factor >= 0

  claim if less <= more { less * factor <= more * factor }
}
