// What a host believes about one neighbor, and how a message from that neighbor changes it.
//
// A neighbor is known once it has been confirmed or stale, for as long as it keeps its entry. So an
// address can have an entry without being known, during a search for it or after that has failed.
import ./addresses { Ip, Mac }
import ./arp { Message }

// Why an inquiry was opened. The broadcast after a recheck has that recheck's purpose.
pub type Purpose =
  | search     // A packet came for an address that wasn't known.
  | refresh    // A packet came for a known neighbor.
  | challenge  // A rival claimed a confirmed neighbor's address.

// A belief that lapses holds its own end, so that it needs no timer. A confirmation keeps the
// purpose of the inquiry that it came from.
pub type Belief =
  | asking(Purpose)  // Everyone is being asked, and packets wait.
  | answered(Mac, MonotonicTime, Purpose)  // It's confirmed until that time, and then stale.
  | overheard(Mac)  // It came from a message that didn't answer an open question.
  | disputed(Mac)  // It had a rival after a challenge, and is kept until a packet rechecks it.
  | rechecking(Mac, Purpose)  // The old owner is being asked, and packets still go to it.
  // Nobody answered, so packets are dropped until that time. Then these two differ.
  | failed_unknown(MonotonicTime)  // It was never known, so the next packet needs a search.
  | failed_known(MonotonicTime)  // It's still known, so no limit applies to the next inquiry.

// A belief as the package's users see it.
pub type Status = unresolved | confirmed(Mac) | stale(Mac) | failed

pub fn Belief.status(self, now: MonotonicTime) -> Status? {
  match self {
    :asking(_) => :unresolved
    :answered(mac, until, _) if now < until => :confirmed(mac)
    :answered(mac, _, _) | :overheard(mac) | :disputed(mac) | :rechecking(mac, _) => :stale(mac)
    :failed_unknown(until) | :failed_known(until) => if now < until { :failed } else { none }
  }
}

pub fn Belief.is_confirmed(self, now: MonotonicTime) -> Bool {
  self is :answered(_, until, _) and now < until
}

pub spec fn Belief.owner(self) -> Mac? {
  if self is :answered(mac, _, _) | :overheard(mac) | :disputed(mac) | :rechecking(mac, _) {
    mac
  } else {
    none
  }
}

pub spec fn Belief.is_inquiring(self) -> Bool { self is :asking(_) | :rechecking(_, _) }

pub fn Belief.is_search(self) -> Bool { self is :asking(:search) }

// Every message but a probe claims that its sender owns an address. This is how that claim came.
pub type Occasion =
  | answer    // In a reply to this host. ARP doesn't number its questions, so it may be of any age.
  | question  // In a request for this host.
  | aside     // In an announcement, or in a message for a third host.

// Returns none for a probe, which claims nothing.
pub fn occasion_of(message: Message, own: Ip) -> Occasion? {
  if message.sender_ip == 0 { return none }
  if message.target_ip != own { return :aside }
  if message.operation is :reply { :answer } else { :question }
}

// What to do about a claim to a neighbor's address. A Mac here is the owner that the claimant
// rivals.
pub type Verdict =
  | ignore
  | confirm(Purpose)  // Use the claimant, as confirmed.
  | note              // Use the claimant, but as stale.
  | replace(Mac)      // The same, and report that the neighbor has moved.
  | report(Mac)       // Report the rival, and change nothing.
  | challenge(Mac)    // Report the rival, and recheck the owner.
  | dispute(Mac)      // Report the rival, and keep the owner as `disputed`.

// This is the whole rule for what a claim does. The belief is none if the address has no entry.
pub fn judge(belief: Belief?, claimant: Mac, occasion: Occasion, now: MonotonicTime) -> Verdict {
  spec status = belief?.status(now)
  spec is_being_asked =
    belief is some(:asking(_)) or (belief is some(:rechecking(owner, _)) and owner == claimant)

  // Only an answer to an open question confirms a neighbor.
  claim (result is :confirm(_)) == (occasion is :answer and is_being_asked)
  claim if result is :confirm(purpose) {
    belief is some(:asking(held) | :rechecking(_, held)) and held == purpose
  }

  // An owner that's being rechecked or is disputed is kept, whoever claims its address.
  claim if belief is some(:rechecking(_, _) | :disputed(_)) {
    result is :ignore | :confirm(_) | :report(_)
  }

  // No message takes a confirmed neighbor's traffic away, and no rival for it goes unnoticed.
  claim if status is some(:confirmed(owner)) {
    if claimant == owner {
      result is :ignore
    } else if belief is some(:answered(_, _, :challenge)) {
      result == :dispute(owner)
    } else {
      result == :challenge(owner)
    }
  }

  // Only its request for this host gives an address a status.
  claim if status is none {
    result == if occasion is :question { :note } else { :ignore }
  }

  // A stranger that asks for this host is about to talk to it, and the others aren't worth noting.
  for_stranger: Verdict = if occasion is :question { :note } else { :ignore }
  held = belief else return for_stranger
  match held {
    // There's no owner. Once a failure has lapsed, the address is a stranger's again.
    :asking(purpose) => if occasion is :answer { :confirm(purpose) } else { :note }
    :failed_unknown(until) | :failed_known(until) => if now < until { :note } else { for_stranger }

    // The claimant is the owner.
    :rechecking(owner, purpose) if owner == claimant and occasion is :answer => :confirm(purpose)
    :rechecking(owner, _) | :disputed(owner) if owner == claimant => :ignore
    :answered(owner, _, _) | :overheard(owner) if owner == claimant => :ignore

    // It's the rival of a confirmed owner. One challenge never leads to another, since this host's
    // question may be a rival's claim to a second host, and they'd keep each other asking forever.
    :answered(owner, until, :challenge) if now < until => :dispute(owner)
    :answered(owner, until, _) if now < until => :challenge(owner)

    // It's the rival of a stale owner. That starts no recheck, which is left to the next packet.
    :rechecking(owner, _) | :disputed(owner) => :report(owner)
    :answered(owner, _, _) | :overheard(owner) if occasion is :answer => :report(owner)
    :answered(owner, _, _) | :overheard(owner) => :replace(owner)
  }
}
