// The fixed store where packets wait. It has a queue for each neighbor, and they share its slots.
//
// A Packet is only known to be `Any`, so the compiler refuses code that copies or discards one.
import ./addresses { Ip }
import ./chains { Capacity, Chains }

// The lists of `by_age`. In `by_queue`, list 0 is also the free slots, and the queues follow it.
const free = 0
const occupied = 1

pub data Parked<Packet: Any + Owned> { to: Ip, queue: u32, packet: Packet }

pub type Parking<Packet: Any + Owned> {
  slots: List<Parked<Packet>?>,
  by_queue: Chains,
  by_age: Chains,
  queue_sizes: List<u32>,
  pub readonly size: Size = 0,
}

pub fn Parking.new<Packet: Any + Owned>(
  capacity: Capacity,
  queue_count: Capacity,
) -> Parking<Packet> {
  var slots = List<Parked<Packet>?>()
  slots.reserve(capacity)
  for _ in 0..capacity { slots.push(none) }
  Parking {
    slots,
    by_queue: Chains.new(capacity, 1 + queue_count),
    by_age: Chains.new(capacity, 2),
    queue_sizes: List.filled(queue_count, u32(0)),
  }
}

// Adds a packet to the back of its queue. If the store was full, this returns the packet that was
// pushed out to make room.
pub fn Parking.park<Packet: Any + Owned>(
  edit self,
  take parked: Parked<Packet>,
) -> Parked<Packet>? {
  queue = parked.queue
  pushed_out = if @size == @slots.size { @push_out(queue) } else { none }
  slot = @by_age.first(free) else panic("room was just made")
  none = replace(edit @slots[slot], parked) else panic("a free slot is empty")
  @by_queue.move_to_back(slot, 1 + queue)
  @by_age.move_to_back(slot, occupied)
  @queue_sizes[queue] += 1
  @size += 1
  pushed_out
}

// The packet that has waited longest goes, as its neighbor is the least likely to answer. But a
// queue that has half of the store pays for itself, so that a flood can't push out all the others.
fn Parking.push_out<Packet: Any + Owned>(edit self, queue: u32) -> Parked<Packet>? {
  if 2 * Int(@queue_sizes[queue]) >= @slots.size { @pop(queue) } else { @pop_oldest() }
}

// Removes the packet at the front of a queue.
pub fn Parking.pop<Packet: Any + Owned>(edit self, queue: u32) -> Parked<Packet>? {
  @vacate(try @by_queue.first(1 + Int(queue)))
}

// Removes the packet that has waited longest of all, which is at the front of its queue too.
pub fn Parking.pop_oldest<Packet: Any + Owned>(edit self) -> Parked<Packet>? {
  @vacate(try @by_age.first(occupied))
}

fn Parking.vacate<Packet: Any + Owned>(edit self, slot: u32) -> Parked<Packet> {
  parked = replace(edit @slots[slot], none) else panic("a queued slot holds a packet")
  @by_queue.move_to_back(slot, free)
  @by_age.move_to_back(slot, free)
  @queue_sizes[parked.queue] -= 1
  @size -= 1
  parked
}

// Disposes of a store that has no packets in it.
pub fn Parking.close<Packet: Any + Owned>(take self) {
  require @size == 0

  Parking { slots, .. } = take self
  for slot in take slots { none = slot else panic("the store is empty") }
}
