// The extras that one ride is charged for.
import ./foot { Counts }
import ./tariff { Extra }

pub type Basket {
  // Their places in the tariff's list, in the order that they were added.
  pub readonly added: List<Size> = [],
}

pub fn Basket.new() -> Basket { Basket {} }

// Returns none unless there's a count for each extra, of no more than its most.
pub fn Basket.from_counts(counts: Counts, listed: [Extra]) -> Basket? {
  if counts.by_place.size != listed.size { return none }

  var added = List<Size>()
  for place, count in counts.by_place {
    if count > listed[place].most { return none }
    added.grow_by(count, place)
  }

  Basket { added }
}

pub fn Basket.counts(self, listed: [Extra]) -> Counts {
  Counts { by_place: List.filled_by(listed.size, place => @count(place)) }
}

pub fn Basket.count(self, place: Int) -> Size { @added.count(other => other == place) }

// In cents.
pub spec fn Basket.cost(self, listed: [Extra]) -> Int {
  range_list(0, listed.size).sum(place => @cost_at(place, listed))
}

pub spec fn Basket.cost_at(self, place: Int, listed: [Extra]) -> Int {
  (listed.get(place)?.price.units else 0) * @added.count(other => other == place)
}

// Does nothing if no extra is listed in that place, or the ride already has the most of it.
pub fn Basket.add(edit self, place: Size, listed: [Extra]) {
  claim if listed.get(place) is some(extra)
      and (old @added).count(other => other == place) < extra.most {
    @added == old @added + [place] and @cost(listed) == (old self).cost(listed) + extra.price.units
  } else {
    self == old self
  }

  if listed.get(place) is some(extra) and @count(place) < extra.most {
    @added.push(place)
    proof sum_differs_at(
      range_list(0, listed.size),
      place,
      other => @cost_at(other, listed),
      other => (old self).cost_at(other, listed),
    )
  }
}

pub fn Basket.take_back(edit self) {
  // This exactly undoes the latest addition.
  claim @added == (old @added)[..max((old @added).size - 1, 0)]

  _ = @added.pop()
}

pub proof fn cost_is_multiple(charged: Basket, listed: [Extra], step: Int, places: Int) {
  require step > 0 and 0 <= places <= listed.size
  require every extra in listed { extra.price.units % step == 0 }
  claim range_list(0, places).sum(place => charged.cost_at(place, listed)).floor_mod(step) == 0

  if places > 0 { cost_is_multiple(charged, listed, step, places - 1) }
}
