// Pairs up the places where the two versions of a clause wait, so that one that's paused while it
// runs in place can go on in the other (see memory/detaching.stet).

import ./bytecode { Address }
import ./links { Link }

// The link that each version waits by, for each instruction that it waits for.
pub type Waits { in_place: Map<Size, Link> = Map(), captured: Map<Size, Link> = Map() }

pub fn Waits.new() -> Waits { Waits {} }

// The two versions may be recorded in either order.
pub fn Waits.record(edit self, instruction: Size, link: Link) {
  edit version = if link.is_in_place() { @in_place } else { @captured }
  version[instruction] = link
}

pub fn Waits.has_any_in_place(self) -> Bool { not @in_place.is_empty() }

// Adds the clause's entries to a bytecode's `detached_links`.
pub fn Waits.add_to(self, edit detached_links: Map<Address, Link>) {
  for instruction, link in @in_place { detached_links[link.next()] = @captured[instruction] }
}

test "each wait in place is paired with the other version's, whichever came first" {
  site = links.Site.new(3, 1)
  (in_place, captured) = (Link.new(site.in_place(), 10, Link(0)), Link.new(site, 20, Link(0)))
  var waits = Waits(), detached_links = Map<Address, Link>()
  for link in each([in_place, captured], [captured, in_place]) { waits.record(5, link) }
  waits.record(6, Link.new(site, 21, Link(0)))
  waits.add_to(edit detached_links)
  expect detached_links.size == 1 and detached_links[10] == captured
}
