// Limits how many messages each receiver may send in one whole second of receive time. The later
// stages forget by receive time, so without this they'd keep all of a flood that stays in one
// place.
import ./message { Message, second_of }

pub type Allowance {
  pub readonly per_second: Size,
  // Messages come in order of time, so only the latest second needs counting.
  pub readonly second: Int = 0,
  spent: Map<Size, Size> = Map(),
  // Every message that has ever been allowed, so that the claims cover what's forgotten too.
  pub readonly allowed: ProofOnly<List<Message>> = proof_only([]),
}
  claim every receiver: Size { (@spent.get(receiver) else 0) == @count(receiver, @second) }
  claim every receiver: Size {
    every second: Int {
      @count(receiver, second) <= if second <= @second { @per_second } else { 0 }
    }
  }

// How many of the receiver's messages in that second have been allowed.
pub spec fn Allowance.count(self, receiver: Size, second: Int) -> Int {
  @allowed.count(heard => heard.origin.receiver == receiver and second_of(heard.time) == second)
}

// The rule in README.md.
pub spec fn Allowance.has_room_for(self, heard: Message) -> Bool {
  @count(heard.origin.receiver, second_of(heard.time)) < @per_second
}

pub fn Allowance.new(per_second: Size) -> Allowance {
  claim result.per_second == per_second and result.second == 0 and result.allowed.size == 0

  Allowance { per_second }
}

// Returns false if the message is one too many.
pub fn Allowance.spend(edit self, heard: Message) -> Bool {
  proved require @second <= second_of(heard.time)
  claim result == (old self).has_room_for(heard)
  claim if result {
    @allowed == old @allowed + [heard]
      and @second == second_of(heard.time)
      and @per_second == old @per_second
  } else {
    identical(self, old self)
  }

  second = second_of(heard.time)
  spent = if second == @second { @spent.get(heard.origin.receiver) else 0 } else { 0 }
  if spent >= @per_second { return false }

  if second > @second { @spent.clear() }
  @second = second
  @spent[heard.origin.receiver] = spent + 1
  @allowed = proof_only(@allowed + [heard])
  true
}
