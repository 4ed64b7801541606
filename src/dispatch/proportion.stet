// Shares an amount among those who ask for it.
import ../topology { Rate }

// Each gets all that they ask if there's enough, and otherwise the same proportion, to within 1.
pub fn share_out(amount: Rate, asks: [Rate]) -> List<Int> {
  spec asked = asks.sum()
  claim result.size == asks.size and result.sum() == min(amount, asked)
  claim every i, share in result { 0 <= share <= asks[i] }
  claim if asked > amount {
    every i, share in result { -asked < share * asked - amount * asks[i] < asked }
  }

  total = asks.sum(ask => Int(ask))
  if total <= amount { return asks.map(ask => Int(ask)) }

  // Each one's fraction is carried to the next, so that none of the amount is lost.
  var shares = List<Int>(), carry = 0
  for done, ask in asks {
    invariant 0 <= carry < total and shares.sum() * total + carry == amount * asks[..done].sum()

    due = amount * ask + carry
    shares.push(due / total)
    carry = due % total
  }

  shares
}

expect share_out(30, [20, 40]) == [10, 20]
expect share_out(99, [20, 0, 40]) == [20, 0, 40]
expect share_out(2, [1, 0, 1, 1]) == [0, 0, 1, 1]
expect share_out(1_000_000_000, List.filled(2048, Rate(1_000_000_000))).sum() == 1_000_000_000
