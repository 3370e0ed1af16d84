// The keys that change a ride, and when they take effect.
//
// That's at once, unless the positions file has a backlog of lines that couldn't be read yet. Any
// of those may be from before the key or after it. So whatever a key begins has to wait for the end
// of the backlog, and whatever it ends can't.

// An extra is given by its place in the tariff's list.
pub type RideKey = start | begin_stop | end_stop | add_extra(Size) | take_back_extra

pub data KeyQueue { waiting: List<RideKey> = [], has_backlog: Bool = false }

pub fn KeyQueue.starts_ride(self) -> Bool { @waiting.has(:start) }

// Keys keep their order. So all of them wait behind a start, and otherwise the end of a stop takes
// a waiting beginning along with it. That stop covers nothing, though the receipt counts it.
pub fn KeyQueue.must_wait(self) -> Bool {
  @has_backlog and (@starts_ride() or (@waiting.has(:begin_stop) and not @waiting.has(:end_stop)))
}
