// The extras that one ride is charged for.
import ./tariff { Extra }

pub type Basket {
  // Their places in the tariff's list, in the order that they were added.
  pub readonly added: List<Size> = [],
}

pub fn Basket.new() -> Basket { Basket {} }

pub fn Basket.count(self, place: Int) -> Size { @added.count(other => other == place) }

// Does nothing if no extra is listed in that place, or the ride already has the most of it.
pub fn Basket.add(edit self, place: Size, listed: [Extra]) {
  if listed.get(place) is some(extra) and @count(place) < extra.most { @added.push(place) }
}

pub fn Basket.take_back(edit self) { _ = @added.pop() }
