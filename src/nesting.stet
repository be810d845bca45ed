// Flattens nested regions into stretches of code that each have one innermost region, or none.
// All addresses here are the old ones, from before the blocks moved.
import ./engine { Address, Landing, Region, max_code_size }

pub spec fn encloses(region: Region, address: Int) -> Bool { region.start <= address < region.end }

// Of two regions with the same range, the one that's listed first is inside the other.
pub spec fn is_inside(regions: [Region], inner: Int, outer: Int) -> Bool {
  a = regions.get(inner) else return false
  b = regions.get(outer) else return false
  if a.start == b.start and a.end == b.end { return inner <= outer }
  b.start <= a.start and a.end <= b.end
}

// True if `found` is the index of a region that encloses the address and is inside all the others
// that do, or if it's none and no region encloses the address.
pub spec fn is_innermost(regions: [Region], address: Int, found: Size?) -> Bool {
  index = found else return every region in regions { not encloses(region, address) }
  index < regions.size and encloses(regions[index], address) and every other, region in regions {
    if encloses(region, address) { is_inside(regions, index, other) }
  }
}

// True if `second` starts inside `first` and ends outside it.
pub spec fn crosses(first: Region, second: Region) -> Bool {
  first.start < second.start < first.end < second.end
}

// The indexes of two regions that overlap though neither is inside the other.
pub data Crossing { first: Size, second: Size }

// `region` is the index of the innermost region at each address in start..end.
pub data Stretch { start: Address, end: Address, region: Size? }

spec fn is_uniform(regions: [Region], stretch: Stretch) -> Bool {
  every address in stretch.start..stretch.end { is_innermost(regions, address, stretch.region) }
}

// True if the stretches follow one another from 0 to `end`.
spec fn is_tiled(stretches: [Stretch], end: Int) -> Bool {
  last = stretches.last() else return end == 0
  stretches[0].start == 0
    and last.end == end
    and every i in 1..stretches.size { stretches[i - 1].end == stretches[i].start }
}

pub type Nesting { pub readonly regions: List<Region>, stretches: List<Stretch> }
  claim is_tiled(@stretches, max_code_size)
  claim every stretch in @stretches { is_uniform(@regions, stretch) }

// Sweeps through the addresses once, with a stack of the regions that it's in.
pub fn Nesting.new(regions: [Region]) -> Nesting {
  claim if succeeds { result.regions == regions }
  claim fails == any first in regions {
    any second in regions { crosses(first, second) }
  }

  claim if fails Crossing { first, second } {
    first < regions.size and second < regions.size and crosses(regions[first], regions[second])
  }

  order = opening_order(regions)
  var stretches = List<Stretch>(), reached: Address = 0
  var opened = 0           // How many of `order` have started.
  var open = List<Size>()  // The regions that haven't been closed, with the innermost last.
  while reached < max_code_size {
    invariant every stretch in stretches { is_uniform(regions, stretch) }
    invariant 0 <= opened <= order.size
    invariant every i in opened..order.size { reached <= regions[order[i]].start }
    invariant every index in open { index < regions.size and regions[index].start <= reached }
    invariant every index in open {
      every i in opened..order.size { opens_before(regions, index, order[i]) }
    }

    // `open` has every region that has started and not ended, each inside the ones below it.
    invariant every i in 0..opened { open.has(order[i]) or regions[order[i]].end <= reached }
    invariant every i in 0..open.size {
      every j in 0..i { is_inside(regions, open[i], open[j]) }
    }

    invariant every i in 0..opened {
      every first in regions { not crosses(first, regions[order[i]]) }
    }

    // Each pass moves on, or opens a region, or closes one.
    decreases (max_code_size - reached, order.size - opened, open.size)

    innermost = open.last()
    closes_at = if innermost is some(index) { regions[index].end } else { max_code_size }
    opens_at = if order.get(opened) is some(index) { regions[index].start } else { max_code_size }
    if closes_at <= reached {
      _ = open.pop()
    } else if opens_at <= reached {
      next = order[opened]
      if innermost is some(outer) and closes_at < regions[next].end {
        fail Crossing { first: outer, second: next }
      }

      open.push(next)
      opened += 1
    } else {
      end = min(closes_at, opens_at)
      stretches.push(Stretch { start: reached, end, region: innermost })
      reached = end
    }
  }

  Nesting { regions, stretches }
}

pub fn Nesting.stretch_at(self, address: Address) -> Stretch {
  proved require address < max_code_size
  claim result.start <= address < result.end
  claim every each in result.start..result.end { is_innermost(@regions, each, result.region) }

  @stretches[@stretches.partition_point(stretch => stretch.end <= address)]
}

spec fn opens_before(regions: [Region], first: Int, second: Int) -> Bool {
  a = regions.get(first) else return false
  b = regions.get(second) else return false
  a.start < b.start or (a.start == b.start and is_inside(regions, second, first))
}

// Returns the regions' indexes by where they start, with an outer region before those inside it.
fn opening_order(regions: [Region]) -> List<Size> {
  claim every index in result { index < regions.size }
  claim every index in 0..regions.size { result.has(index) }
  claim every i in 0..result.size {
    every j in 0..i { opens_before(regions, result[j], result[i]) }
  }

  var order = List<Size>.filled_by(regions.size, index => index)
  order.sort_by(index => (regions[index].start, -Int(regions[index].end), -index))
  order
}
