// Finds the items of a list that have to do with a source, without searching the list.

pub type SourceIndex { positions: Map<Int, Set<Size>> }

pub fn SourceIndex.of<T>(items: [T], sources_of: fn(T) -> List<Int>) -> SourceIndex {
  var positions = Map<Int, Set<Size>>()
  for at, item in items {
    for source in sources_of(item) { positions.get_or_insert(source, Set()).add(at) }
  }

  SourceIndex { positions }
}

// Returns the positions of a source's items, once each.
pub fn SourceIndex.at(self, source: Int) -> read Set<Size>? { @positions.get(source) }

// Returns the positions of the items that have any of the sources, once each.
pub fn SourceIndex.at_any(self, sources: [Int]) -> List<Size> {
  var found = Set<Size>()
  for source in sources {
    if @at(source) is some(positions) { found.add_all(positions) }
  }

  found.keys()
}
