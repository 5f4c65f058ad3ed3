// What a host believes about one neighbor, and how a message from that neighbor changes it.
//
// A neighbor is known once it has been confirmed or stale, for as long as it keeps its entry. So an
// address can have an entry without being known, during a search for it or after that has failed.
import ./addresses { Mac }

// Why an inquiry was opened. The broadcast after a recheck has that recheck's purpose.
pub type Purpose =
  | search     // A packet came for an address that wasn't known.
  | refresh    // A packet came for a known neighbor.
  | challenge  // A rival claimed a confirmed neighbor's address.

// A belief that lapses holds its own end, so that it needs no timer. A confirmation keeps the
// purpose of the inquiry that it came from.
pub type Belief =
  | asking(Purpose)  // Everyone is being asked, and packets wait.
  | answered(Mac, MonotonicTime, Purpose)  // It's confirmed until that time, and then stale.
  | overheard(Mac)  // It came from a message that didn't answer an open question.
  | disputed(Mac)  // It had a rival after a challenge, and is kept until a packet rechecks it.
  | rechecking(Mac, Purpose)  // The old owner is being asked, and packets still go to it.
  // Nobody answered, so packets are dropped until that time. Then these two differ.
  | failed_unknown(MonotonicTime)  // It was never known, so the next packet needs a search.
  | failed_known(MonotonicTime)  // It's still known, so no limit applies to the next inquiry.

// A belief as the package's users see it.
pub type Status = unresolved | confirmed(Mac) | stale(Mac) | failed

pub fn Belief.status(self, now: MonotonicTime) -> Status? {
  match self {
    :asking(_) => :unresolved
    :answered(mac, until, _) if now < until => :confirmed(mac)
    :answered(mac, _, _) | :overheard(mac) | :disputed(mac) | :rechecking(mac, _) => :stale(mac)
    :failed_unknown(until) | :failed_known(until) => if now < until { :failed } else { none }
  }
}

pub fn Belief.is_confirmed(self, now: MonotonicTime) -> Bool {
  self is :answered(_, until, _) and now < until
}

pub spec fn Belief.owner(self) -> Mac? {
  if self is :answered(mac, _, _) | :overheard(mac) | :disputed(mac) | :rechecking(mac, _) {
    mac
  } else {
    none
  }
}

pub spec fn Belief.is_inquiring(self) -> Bool { self is :asking(_) | :rechecking(_, _) }

pub fn Belief.is_search(self) -> Bool { self is :asking(:search) }

// What to make of a host's claim to own the neighbor's address.
pub type Verdict =
  | ignore
  | confirm(Purpose)
  | note          // Use the claimant, but as stale.
  | replace(Mac)  // The same, in place of this old owner.
  | dispute(Mac)  // Keep this known owner, for as long as it answers.

// An answer is a reply that's addressed to this host. ARP doesn't number its questions, so one that
// comes while no question is open may be of any age.
pub fn Belief.judge(self, claimant: Mac, is_answer: Bool, now: MonotonicTime) -> Verdict {
  // Only an answer to an open question confirms a neighbor.
  claim (result is :confirm(_))
    == (is_answer and (self is :asking(_) or (self is :rechecking(owner, _) and owner == claimant)))

  // No message takes a confirmed neighbor's traffic away, and no rival for it goes unnoticed.
  claim if @status(now) is some(:confirmed(owner)) {
    result == if claimant == owner { :ignore } else { :dispute(owner) }
  }

  match self {
    :asking(purpose) => if is_answer { :confirm(purpose) } else { :note }
    :failed_unknown(_) | :failed_known(_) => :note
    :rechecking(owner, purpose) if owner == claimant and is_answer => :confirm(purpose)
    :rechecking(owner, _) | :disputed(owner) if owner == claimant => :ignore
    :rechecking(owner, _) | :disputed(owner) => :dispute(owner)
    :answered(owner, _, _) | :overheard(owner) => {
      if owner == claimant { return :ignore }
      if is_answer or @is_confirmed(now) { :dispute(owner) } else { :replace(owner) }
    }
  }
}
