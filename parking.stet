// The fixed store where packets wait. It has a queue for each neighbor, and they share its slots.
//
// A Packet is only known to be `Any`, so the compiler refuses code that copies or discards one.
import ./addresses { Ip }
import ./chains { Capacity, Chains }
import ./ledger { Parcel }

// The lists of `by_age`.
const free = 0
const occupied = 1

pub data Parked<Packet: Any + Owned> { to: Ip, queue: u32, parcel: Parcel<Packet> }

// A queue is a ring of slots, in which the newest leads back to the oldest. Only the newest's
// `queue_size` is kept up to date. So a queue that's empty, as most are, costs just one number.
type Link { next: u32, queue_size: u32 }

const no_slot = u32.max_value()

pub type Parking<Packet: Any + Owned> {
  slots: List<Parked<Packet>?>,
  links: List<Link>,
  by_age: Chains,
  newest: List<u32>,  // Each queue's newest slot.
  pub readonly size: Size = 0,
}

pub fn Parking.new<Packet: Any + Owned>(
  capacity: Capacity,
  queue_count: Capacity,
) -> Parking<Packet> {
  var slots = List<Parked<Packet>?>()
  slots.reserve_exact(capacity)
  for _ in 0..capacity { slots.push(none) }
  Parking {
    slots,
    links: List.filled(capacity, Link { next: no_slot, queue_size: 0 }),
    by_age: Chains.new(capacity, 2),
    newest: List.filled(queue_count, no_slot),
  }
}

// Adds a packet to the back of its queue. If the store was full, this returns the packet that was
// pushed out to make room.
pub fn Parking.park<Packet: Any + Owned>(
  edit self,
  take parked: Parked<Packet>,
) -> Parked<Packet>? {
  queue = parked.queue
  pushed_out = if @size == @slots.size { @push_out(queue) } else { none }
  slot = @by_age.first(free) else panic("room was just made")
  none = replace(edit @slots[slot], parked) else panic("a free slot is empty")
  last = replace(edit @newest[queue], slot)
  if last == no_slot {
    @links[slot] = Link { next: slot, queue_size: 1 }
  } else {
    @links[slot] = Link { next: @links[last].next, queue_size: @links[last].queue_size + 1 }
    @links[last].next = slot
  }

  @by_age.move_to_back(slot, occupied)
  @size += 1
  pushed_out
}

// The packet that has waited longest goes, as its neighbor is the least likely to answer. But a
// queue that has half of the store pays for itself, so that a flood can't push out all the others.
fn Parking.push_out<Packet: Any + Owned>(edit self, queue: u32) -> Parked<Packet>? {
  last = @newest[queue]
  if last != no_slot and 2 * Int(@links[last].queue_size) >= @slots.size {
    @pop(queue)
  } else {
    @pop_oldest()
  }
}

// Removes the packet at the front of a queue.
pub fn Parking.pop<Packet: Any + Owned>(edit self, queue: u32) -> Parked<Packet>? {
  last = @newest[queue]
  if last == no_slot { none } else { @vacate(@links[last].next) }
}

// Removes the packet that has waited longest of all, which is at the front of its queue too.
pub fn Parking.pop_oldest<Packet: Any + Owned>(edit self) -> Parked<Packet>? {
  @vacate(try @by_age.first(occupied))
}

// The slot has to be at the front of its queue.
fn Parking.vacate<Packet: Any + Owned>(edit self, slot: u32) -> Parked<Packet> {
  parked = replace(edit @slots[slot], none) else panic("a queued slot holds a packet")
  last = @newest[parked.queue]
  @links[last] = Link { next: @links[slot].next, queue_size: @links[last].queue_size - 1 }
  if last == slot { @newest[parked.queue] = no_slot }
  @by_age.move_to_back(slot, free)
  @size -= 1
  parked
}

// Disposes of a store that has no packets in it.
pub fn Parking.close<Packet: Any + Owned>(take self) {
  require @size == 0

  Parking { slots, .. } = take self
  for slot in take slots { none = slot else panic("the store is empty") }
}
