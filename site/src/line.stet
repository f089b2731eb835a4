// The waiting room, and the rule that shoppers leave it in the order they joined.
import ./past { Past }

// Tickets count up from 1 in the order of joining. Other files can't make a Shopper, so the only
// way into the shop is through a Line.
pub type Shopper {
  pub readonly ticket: Int,
  pub readonly joined_at: Int,
  pub readonly gives_up_at: Int,
}

pub type Line {
  pub readonly waiting: List<Shopper>,
  pub readonly joined: Int,
  pub readonly admitted: Int,
  pub readonly gave_up: Int,
  // The ticket of the latest shopper to be admitted, or 0 if nobody has been.
  pub readonly last_ticket: Int,
  // Everyone who has ever joined, in that order.
  pub readonly everyone: Past<Shopper> = Past(),
}
  // Tickets are given out in the order of joining.
  claim @everyone.all().size == @joined
  claim every place, shopper in @everyone.all() { shopper.ticket == place + 1 }
  // The line is in the order of joining.
  claim every later in 0..@waiting.size {
    every earlier in 0..later { @waiting[earlier].ticket < @waiting[later].ticket }
  }
  // Nobody who is still waiting has been passed over.
  claim every shopper in @waiting { @last_ticket < shopper.ticket <= @joined }
  claim @last_ticket <= @joined
  // Nobody is lost.
  claim @joined == @waiting.size + @admitted + @gave_up

pub fn Line.new() -> Line {
  Line { waiting: [], joined: 0, admitted: 0, gave_up: 0, last_ticket: 0 }
}

// Adds a shopper to the back of the line.
pub fn Line.join(edit self, now: Int, gives_up_at: Int) {
  claim @waiting == old @waiting + [Shopper { ticket: @joined, joined_at: now, gives_up_at }]
  claim @everyone.all()
    == old @everyone.all() + [Shopper { ticket: @joined, joined_at: now, gives_up_at }]
  claim @joined == old @joined + 1 and @admitted == old @admitted

  @joined += 1
  shopper = Shopper { ticket: @joined, joined_at: now, gives_up_at }
  @waiting.push(shopper)
  @everyone.add([shopper])
}

// Takes this many shoppers from the front of the line, or all of them if there are fewer.
pub fn Line.admit(edit self, count: Size) -> List<Shopper> {
  claim result.size == min(count, old @waiting.size)
  claim result + @waiting == old @waiting
  claim @admitted == old @admitted + result.size

  // Whoever gets in joined after everyone who got in before, and before everyone who's left.
  claim every shopper in result { old @last_ticket < shopper.ticket <= @last_ticket }
  claim @last_ticket >= old @last_ticket

  taken = min(count, @waiting.size)
  front: List<Shopper> = @waiting[..taken]
  @waiting.remove_range(0, taken)
  @admitted += taken
  if front.last() is some(shopper) { @last_ticket = shopper.ticket }
  front
}

// Lets go of those who won't wait any longer. The others keep their order.
pub fn Line.drop_impatient(edit self, now: Int) {
  claim @waiting == old @waiting.filter(shopper => now < shopper.gives_up_at)
  claim @admitted == old @admitted and @last_ticket == old @last_ticket

  before = @waiting.size
  @waiting.retain(shopper => now < shopper.gives_up_at)
  @gave_up += before - @waiting.size
}

// How many ticks the shopper at the front has waited.
pub fn Line.longest_wait(self, now: Int) -> Int { now - (@waiting.first()?.joined_at else now) }
