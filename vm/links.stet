// A link is the word that a waiting frame leaves just past its end, where it's slot 0 of the next
// frame. It has all that's needed to continue that frame, or to copy or free it.
//
//     bits 32-63  the address of the op that's next
//     bits 24-31  the size of the frame
//     bits 16-23  the slot for the result
//     bits 4-15   which of slots 1 to 12 may hold a pair or a continuation
//     bits 0-3    the flags below

import ./bytecode { Address, Slot }
import ./word { Word }

pub type Link = distinct Int

// The low half of a link, which an op has ready.
pub type Site = distinct u32

// Nothing reads the result, so it has to be released. This is the bit that a number has clear.
const discards = 1

// This frame, or one below it in the segment, needs attention when it's copied or freed.
const holds = 2

// The frame is a clause's that's running in place. Its continuation hasn't been made, so that slot
// has an Asker.
const in_place = 4

// The frame's size and held slots don't fit in the link, and are in the bytecode's `large_frames`.
const large = 8

pub const last_held_slot = 12

pub fn Site.new(frame_size: Slot, result_slot: Slot) -> Site {
  Site((u32(frame_size) << 24) | (u32(result_slot) << 16))
}

pub fn Site.discarding(self) -> Site { @with_bits(discards) }

pub fn Site.in_place(self) -> Site { @with_bits(in_place) }

pub fn Site.large(self) -> Site {
  claim result.is_large() by bits
  claim every slot in 1..=12 { result.holds_slot(slot) or not @holds_slot(slot) } by bits

  @with_bits(large | holds)
}

pub fn Site.holding(self, slot: Size) -> Site {
  require 1 <= slot <= last_held_slot
  claim every other in 1..=12 {
    result.holds_slot(other) or not (other == slot or @holds_slot(other))
  } by bits

  @with_bits((u32(8) << slot) | holds)
}

pub spec fn Site.holds_slot(self, slot: Int) -> Bool {
  1 <= slot <= last_held_slot and ((u32(self) >> (3 + slot)) & 1) == 1 and (u32(self) & holds) != 0
}

pub spec fn Site.is_large(self) -> Bool { (u32(self) & large) != 0 and (u32(self) & holds) != 0 }

pub inline fn Site.frame_size(self) -> Slot { u8(u32(self) >> 24) }

pub inline fn Site.result_slot(self) -> Slot { u8.wrap(u32(self) >> 16) }

pub inline fn Site.is_discarding(self) -> Bool { (u32(self) & discards) != 0 }

fn Site.with_bits(self, bits: u32) -> Site { Site(u32(self) | bits) }

// `own` is the link in slot 0 of the frame that waits.
pub inline fn Link.new(site: Site, next: Address, own: Link) -> Link {
  claim result.next() == next by bits
  claim result.site().frame_size() == site.frame_size() by bits
  claim result.site().result_slot() == site.result_slot() by bits

  Link(Int.wrap((u64(next) << 32) | u32(site)) | (Int(own) & holds))
}

pub inline fn Link.word(self) -> Word { Int(self) }

pub inline fn Link.next(self) -> Address { u32(u64.wrap(Int(self)) >> 32) }

pub inline fn Link.site(self) -> Site { Site(u32.wrap(Int(self))) }

pub inline fn Link.must_release(self, value: Word) -> Bool { (Int(self) & value & discards) != 0 }

pub inline fn Link.holds(self) -> Bool { (Int(self) & holds) != 0 }

pub inline fn Link.is_in_place(self) -> Bool { (Int(self) & in_place) != 0 }

pub inline fn Link.is_large(self) -> Bool { (Int(self) & large) != 0 }

pub inline fn Link.each_held(self, visit: fn(Int)) {
  var slots = (Int(self) >> 3) & 0x1ffe
  while slots != 0 {
    visit(slots.trailing_zeros())
    slots &= slots - 1
  }
}

test "a link keeps all that it's given" (
  next: Address,
  sizes: (Slot, Slot),
  is_held: [Bool; last_held_slot],
  is_discarding: Bool,
) {
  var site = Site.new(sizes.0, sizes.1), wanted = List<Int>(), found = List<Int>()
  if is_discarding { site = site.discarding() }
  for slot in 1..=last_held_slot {
    if not is_held[slot - 1] { continue }
    site = site.holding(slot)
    wanted.push(slot)
  }

  link = Link.new(site, next, Link(0))
  link.each_held(slot => found.push(slot))
  expect link.next() == next and (link.site().frame_size(), link.site().result_slot()) == sizes
  expect found == wanted and link.holds() == not wanted.is_empty()
  expect Link.new(Site.new(1, 1), 0, link).holds() == link.holds()
  expect link.must_release(word.of_pair(0)) == is_discarding and not link.must_release(2)
  expect not link.is_in_place() and not link.is_large()
}
