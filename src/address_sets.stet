// Sets of addresses, kept as ranges.
import ./addresses { Address, highest, lowest, Range }

// The ranges are in order and never touch, so each is as wide as it can be.
pub type AddressSet { pub readonly ranges: List<Range> = [] }
  claim are_apart(@ranges)

spec fn are_apart(ranges: [Range]) -> Bool {
  every j in 0..ranges.size {
    every i in 0..j { ranges[i].last + 1 < ranges[j].first }
  }
}

pub spec fn covers(ranges: [Range], address: Address) -> Bool {
  any range in ranges { range.first <= address <= range.last }
}

pub spec fn AddressSet.has(self, address: Address) -> Bool { covers(@ranges, address) }

pub fn AddressSet.new() -> AddressSet {
  claim every address: Address { not result.has(address) }

  AddressSet {}
}

pub fn AddressSet.of(range: Range) -> AddressSet {
  claim every address: Address { result.has(address) == range.has(address) }

  AddressSet { ranges: [range] }
}

// Returns the lowest address in the set, or none if it's empty.
pub fn AddressSet.first(self) -> Address? {
  claim if result is some(first) { @has(first) }
  claim if result is none {
    every address: Address { not @has(address) }
  }

  @ranges.first()?.first
}

pub fn AddressSet.union(self, other: AddressSet) -> AddressSet {
  claim every address: Address { result.has(address) == (@has(address) or other.has(address)) }

  (left, right) = (@ranges, other.ranges)
  var ranges = List<Range>(), i = 0, j = 0
  ranges.reserve(left.size + right.size)
  while i < left.size or j < right.size {
    invariant if ranges.last() is some(top) {
      (i == left.size or top.first <= left[i].first)
        and (j == right.size or top.first <= right[j].first)
    }

    invariant every address: Address {
      covers(ranges, address) == (covers(left[..i], address) or covers(right[..j], address))
    }

    if j == right.size or (i < left.size and left[i].first <= right[j].first) {
      add_last(edit ranges, left[i])
      i += 1
    } else {
      add_last(edit ranges, right[j])
      j += 1
    }
  }

  AddressSet { ranges }
}

// Adds a range that starts no earlier than the others, and joins it to the last if they touch.
fn add_last(edit ranges: List<Range>, range: Range) {
  proved require are_apart(ranges)
  proved require if ranges.last() is some(top) { top.first <= range.first }
  claim are_apart(ranges)
  claim ranges.last() is some(top) and top.first <= range.first
  claim every address: Address {
    covers(ranges, address) == (covers(old ranges, address) or range.has(address))
  }

  if ranges.last() is some(top) and (top.last == highest or range.first <= top.last + 1) {
    ranges[ranges.size - 1] = Range { first: top.first, last: max(top.last, range.last) }
  } else {
    ranges.push(range)
  }
}

// Returns every address that isn't in the set.
fn AddressSet.complement(self) -> AddressSet {
  claim every address: Address { result.has(address) == not @has(address) }

  var gaps = List<Range>(), next = lowest
  gaps.reserve(@ranges.size + 1)
  for at, range in @ranges {
    invariant next == if at == 0 { lowest } else { @ranges[at - 1].last + 1 }
    invariant every address: Address {
      covers(gaps, address) == (address < next and not @has(address))
    }

    if next < range.first { gaps.push(Range { first: next, last: range.first - 1 }) }
    if range.last == highest { return AddressSet { ranges: gaps } }
    next = range.last + 1
  }

  gaps.push(Range { first: next, last: highest })
  AddressSet { ranges: gaps }
}

pub fn AddressSet.without(self, other: AddressSet) -> AddressSet {
  claim every address: Address {
    result.has(address) == (@has(address) and not other.has(address))
  }

  @complement().union(other).complement()
}

pub fn AddressSet.intersection(self, other: AddressSet) -> AddressSet {
  claim every address: Address {
    result.has(address) == (@has(address) and other.has(address))
  }

  @without(other.complement())
}

// Returns the addresses that are in just one of the two sets.
pub fn AddressSet.mismatches(self, other: AddressSet) -> AddressSet {
  claim every address: Address { result.has(address) == (@has(address) != other.has(address)) }

  @without(other).union(other.without(self))
}

// The ranges as a client is shown them.
pub fn AddressSet.listed(self) -> List<Range> {
  claim every address: Address { covers(result, address) == @has(address) }

  var listed = List<Range>()
  for range in @ranges { listed.append(range.by_family()) }

  listed
}
