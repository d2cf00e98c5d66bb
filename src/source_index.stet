// Finds the items of a list that have to do with a source, without searching the list.

pub type SourceIndex { positions: Map<Int, Set<Size>> }

pub fn SourceIndex.new() -> SourceIndex { SourceIndex { positions: Map() } }

pub fn SourceIndex.add(edit self, sources: [Int], position: Size) {
  claim every source: Int, at: Size {
    @has(source, at) == ((old self).has(source, at) or (at == position and sources.has(source)))
  }

  for source in sources { @positions.get_or_insert(source, Set()).add(position) }
}

pub fn SourceIndex.has(self, source: Int, position: Size) -> Bool {
  @positions.get(source) is some(positions) and positions.has(position)
}

// Returns the positions of a source's items, once each.
pub fn SourceIndex.at(self, source: Int) -> read Set<Size>? { @positions.get(source) }

// Returns the positions of the items that have any of the sources, once each.
pub fn SourceIndex.at_any(self, sources: [Int]) -> List<Size> {
  claim every at: Size { result.has(at) == sources.any(source => @has(source, at)) }
  claim result.all_distinct(at => at)

  var found = Set<Size>()
  for source in sources {
    if @at(source) is some(positions) { found.add_all(positions) }
  }

  found.keys()
}
