// Why folding loses no address, and only puts together those that can be drawn as one.
part of fans

spec fn times_in_groups(groups: [List<AddressOrLoop>], address: Size) -> Int {
  groups.sum(group => times_in(group, address))
}

spec fn TreeBuilder.look_the_same(self, a: Size, b: Size) -> Bool {
  if a < @places.size and b < @places.size {
    @places[a].fate == @places[b].fate
      and needs_mark(@places[a], @rules) == needs_mark(@places[b], @rules)
  }
}

// Whether the candidates can be drawn as one.
spec fn TreeBuilder.is_alike(self, candidates: [AddressOrLoop]) -> Bool {
  candidates.size > 0 and every candidate in candidates {
    candidate.size == candidates[0].size
      and every i, at in candidate { @look_the_same(at, candidates[0][i]) }
  }
}

// What still holds of `original` once it's been turned to start from any of its members.
spec fn TreeBuilder.stands_for(self, candidate: [Size], original: [Size]) -> Bool {
  candidate.size == original.size
    and (candidate.size != 1 or candidate[0] == original[0])
    and if forest.is_outlet(@places, original) { forest.is_outlet(@places, candidate) }
}

spec fn TreeBuilder.is_among(self, group: [AddressOrLoop], candidates: [AddressOrLoop]) -> Bool {
  every candidate in group {
    any original in candidates { @stands_for(candidate, original) }
  }
}

spec fn TreeBuilder.is_sharing_out(
  self,
  groups: [List<AddressOrLoop>],
  loose: [AddressOrLoop],
  candidates: [AddressOrLoop],
) -> Bool {
  @is_among(loose, candidates)
    and every group in groups { @is_alike(group) and @is_among(group, candidates) }
}

spec fn TreeBuilder.has_keys(self, candidate: [Size], keys: [FanKey]) -> Bool {
  candidate.size == keys.size and every i, at in candidate {
    at < @places.size
      and keys[i].fate == @places[at].fate
      and keys[i].is_marked == needs_mark(@places[at], @rules)
  }
}
