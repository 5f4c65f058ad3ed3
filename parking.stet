// The fixed store where packets wait. It has a queue for each neighbor, and they share its slots.
//
// A Packet is only known to be `Any`, so the compiler refuses code that copies or discards one.
import ./addresses { Ip }
import ./chains { Capacity, Chains }
import ./ledger { Parcel, Ticket }
import ./roster { Roster }

// The lists of `by_age`.
const free = 0
const occupied = 1

pub data Parked<Packet: Any + Owned> { to: Ip, queue: u32, parcel: Parcel<Packet> }

// What a proof keeps of a parked packet.
pub spec data Stay { to: Ip, queue: u32, ticket: Ticket }

pub spec fn Parked.stay<Packet: Any + Owned>(self) -> Stay {
  Stay { to: @to, queue: @queue, ticket: @parcel.ticket }
}

// A queue is a ring of slots, in which the newest leads back to the oldest. Only the newest's
// `queue_size` is kept up to date. So a queue that's empty, as most are, costs just one number.
type Link { next: u32, queue_size: u32 }

const no_slot = u32.max_value()

pub type Parking<Packet: Any + Owned> {
  slots: List<Parked<Packet>?>,
  links: List<Link>,
  by_age: Chains,
  newest: List<u32>,   // Each queue's newest slot.
  expendable: Roster,  // The slots whose packets go first, once they hold half of the store.
  pub readonly size: Size = 0,

  // All of that stands for this one list of the packets, oldest first. `order` has their slots.
  pub readonly waiting: ProofOnly<List<Stay>> = proof_only([]),
  order: ProofOnly<List<u32>> = proof_only([]),
}
  claim @slots.size == @by_age.item_count == @links.size and @by_age.list_count() == 2
  claim @size == @waiting.size == @order.size == @slots.count(held => held is not none)
  // The slots hold the waiting packets and no others, and `by_age` has them in the same order.
  claim every at, slot in @order {
    slot < @slots.size and @slots[slot] is some(parked) and parked.stay() == @waiting[at]
  }
  claim every slot, held in @slots {
    if held is none {
      @by_age.list_of(slot) == free
    } else {
      @by_age.list_of(slot) == occupied and @order.has(u32(slot))
    }
  }
  claim every later in 0..@order.size {
    every earlier in 0..later { @turn_of(@order[earlier]) < @turn_of(@order[later]) }
  }
  // Each queue knows its newest slot, and that knows the queue's size.
  claim every queue, last in @newest {
    last == no_slot
      or (@queue_in(last) == queue
        and @links[last].queue_size == @waiting.count(stay => stay.queue == queue))
  }
  claim every slot, held in @slots {
    if held is some(parked) {
      parked.queue < @newest.size
        and @newest[parked.queue] != no_slot
        and @turn_of(slot) <= @turn_of(@newest[parked.queue])
    }
  }
  // A queue's ring has its slots in order, and skips none.
  claim every slot, held in @slots {
    if held is some(parked) {
      @queue_in(@links[slot].next) == parked.queue
        and (slot == @newest[parked.queue] or @turn_of(slot) < @turn_of(@links[slot].next))
    }
  }
  claim every slot, held in @slots {
    every other in 0..@slots.size {
      if held is some(parked)
          and @queue_in(other) == parked.queue
          and (slot == @newest[parked.queue] or @turn_of(slot) < @turn_of(other)) {
        @turn_of(@links[slot].next) <= @turn_of(other)
      }
    }
  }
  claim @expendable.capacity() == @slots.size and are_occupied(@expendable.members(), @by_age)
  claim every method {
    @capacity() == (old self).capacity() and @queue_count() == (old self).queue_count()
  }

spec fn are_occupied(members: [Bool], by_age: Chains) -> Bool {
  opaque

  every slot, is_in in members { not is_in or by_age.list_of(slot) == occupied }
}

pub spec fn Parking.capacity<Packet: Any + Owned>(self) -> Int { @slots.size }
pub spec fn Parking.queue_count<Packet: Any + Owned>(self) -> Int { @newest.size }

spec fn Parking.turn_of<Packet: Any + Owned>(self, slot: Int) -> Int { @by_age.turn_of(slot) }

spec fn Parking.queue_in<Packet: Any + Owned>(self, slot: Int) -> Int {
  if 0 <= slot < @slots.size and @slots[slot] is some(parked) { parked.queue } else { -1 }
}

// The position of a queue's first packet, or the list's size if it has none.
pub spec fn front_of(waiting: [Stay], queue: Int) -> Int {
  opaque

  claim 0 <= result <= waiting.size
  claim result == waiting.size or waiting[result].queue == queue
  claim every at in 0..result { waiting[at].queue != queue }

  waiting.find_where(stay => stay.queue == queue) else waiting.size
}

// Whether the one change is that this packet, if any, has left the front of its queue.
pub spec fn has_left<Packet: Any + Owned>(
  parked: Parked<Packet>?,
  before: [Stay],
  after: [Stay],
) -> Bool {
  if parked is some(left) {
    at = front_of(before, left.queue)
    at < before.size and left.stay() == before[at] and after == before.without(at)
  } else {
    after == before
  }
}

pub fn Parking.new<Packet: Any + Owned>(
  capacity: Capacity,
  queue_count: Capacity,
) -> Parking<Packet> {
  claim result.waiting.is_empty()
  claim result.capacity() == capacity and result.queue_count() == queue_count

  var slots = List<Parked<Packet>?>()
  slots.reserve_exact(capacity)
  for _ in 0..capacity { slots.push(none) }
  Parking {
    slots,
    links: List.filled(capacity, Link { next: no_slot, queue_size: 0 }),
    by_age: Chains.new(capacity, 2),
    newest: List.filled(queue_count, no_slot),
    expendable: Roster.new(capacity),
  }
}

// Adds a packet to the back of its queue. If the store was full, this returns the packet that was
// pushed out to make room. The packets that share a queue are all expendable, or none of them is.
internal fn Parking.park<Packet: Any + Owned>(
  edit self,
  take parked: Parked<Packet>,
  is_expendable: Bool,
) -> Parked<Packet>? {
  proved require parked.queue < @queue_count()

  claim never panics
  claim (result is none) == (old @size < @capacity())
  claim @waiting.size > 0 and @waiting[@waiting.size - 1] == parked.stay()
  claim has_left(result, old @waiting, @waiting[..@waiting.size - 1])

  queue = parked.queue
  pushed_out = if @size == @slots.size { @push_out(queue) } else { none }
  prove any held in @slots { held is none }
  slot = @by_age.first(free) else panic("room was just made")
  @waiting = proof_only(@waiting + [parked.stay()])
  @order = proof_only(@order + [slot])
  none = replace(edit @slots[slot], parked) else panic("a free slot is empty")
  last = replace(edit @newest[queue], slot)
  if last == no_slot {
    @links[slot] = Link { next: slot, queue_size: 1 }
  } else {
    @links[slot] = Link { next: @links[last].next, queue_size: @links[last].queue_size + 1 }
    @links[last].next = slot
  }

  @by_age.move_to_back(slot, occupied)
  @expendable.set(slot, is_expendable)
  @size += 1
  pushed_out
}

// The packet that has waited longest goes, as its neighbor is the least likely to answer. But a
// queue that has half of the store pays for itself, so that a flood can't push out all the others.
// So do the expendable packets, taken together.
fn Parking.push_out<Packet: Any + Owned>(edit self, queue: u32) -> Parked<Packet>? {
  proved require queue < @queue_count()

  claim never panics
  claim has_left(result, old @waiting, @waiting) and (result is none) == (old @size == 0)

  last = @newest[queue]
  if last != no_slot and 2 * Int(@links[last].queue_size) >= @slots.size {
    @pop(queue)
  } else if 2 * @expendable.size >= @slots.size and @expendable.first() is some(oldest) {
    @pop(@slots[oldest]?.queue else panic("an expendable slot holds a packet"))
  } else {
    @pop_oldest()
  }
}

// Removes the packet at the front of a queue.
internal fn Parking.pop<Packet: Any + Owned>(edit self, queue: u32) -> Parked<Packet>? {
  proved require queue < @queue_count()

  claim never panics
  claim has_left(result, old @waiting, @waiting)
  claim if result is some(parked) {
    parked.queue == queue
  } else {
    every stay in @waiting { stay.queue != queue }
  }

  last = @newest[queue]
  if last == no_slot { none } else { @vacate(@links[last].next) }
}

// Removes the packet that has waited longest of all, which is at the front of its queue too.
pub fn Parking.pop_oldest<Packet: Any + Owned>(edit self) -> Parked<Packet>? {
  claim never panics
  claim has_left(result, old @waiting, @waiting)
  claim if result is some(parked) { parked.stay() == (old @waiting)[0] } else { @size == 0 }

  @vacate(try @by_age.first(occupied))
}

fn Parking.vacate<Packet: Any + Owned>(edit self, slot: u32) -> Parked<Packet> {
  // The slot has to be at the front of its queue.
  proved require @queue_in(slot) >= 0 and @links[@newest[@queue_in(slot)]].next == slot

  claim never panics
  claim result.queue == (old self).queue_in(slot)
  claim has_left(some(result), old @waiting, @waiting)

  spec at = front_of(@waiting, @queue_in(slot))
  prove at < @order.size and @order[at] == slot
  @waiting = proof_only(@waiting.without(at))
  @order = proof_only(@order.without(at))

  parked = replace(edit @slots[slot], none) else panic("a queued slot holds a packet")
  last = @newest[parked.queue]
  @links[last] = Link { next: @links[slot].next, queue_size: @links[last].queue_size - 1 }
  if last == slot { @newest[parked.queue] = no_slot }
  @by_age.move_to_back(slot, free)
  @expendable.set(slot, false)
  @size -= 1
  parked
}

// Disposes of a store that has no packets in it.
pub fn Parking.close<Packet: Any + Owned>(take self) {
  require @size == 0

  Parking { slots, .. } = take self
  for slot in take slots { none = slot else panic("the store is empty") }
}
