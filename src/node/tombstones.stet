// Remembers the links that were released lately, so that a request which was delayed or duplicated
// doesn't start their work again.
import ./protocol { Link, Time }

pub type Tombstones { links: Set<Link>, expiries: Deque<(Time, Link)> }

pub fn Tombstones.new() -> Tombstones { Tombstones { links: Set(), expiries: Deque() } }

pub fn Tombstones.has(self, link: Link) -> Bool { @links.has(link) }

// A link is kept for at least one lease. After that, its requests are refused for their age.
pub fn Tombstones.add(edit self, link: Link, now: Time, lease: Duration) {
  while @expiries.first() is some((expiry, oldest)) and expiry <= now {
    @links.swap_remove(oldest)
    @expiries.pop_front()
  }

  if @links.add(link) { @expiries.push_back((now + lease, link)) }
}
