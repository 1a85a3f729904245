// Teams, and how their members share an award.
import json { Json }
import ./money { Money }
import ./process { Name }

pub type Shares = Int where it >= 1
pub data Member { name: Name, shares: Shares = 1 }
pub type Members = List<Member> where it.size > 0, "can't be empty"
pub data Team is Json { name: Name, members: Members }

pub data Portion is Json { member: Text, final_award: Money, balance: Money }

// Divides an award and its balance by the members' shares. Spare cents go to whoever lost the most
// by rounding down, and among equals to whoever is listed first.
pub fn Team.portions(self, final_award: Money, balance: Money) -> List<Portion> {
  claim result.sum(portion => portion.final_award) == final_award
  claim result.sum(portion => portion.balance) == balance
  claim @shares_fairly(result, final_award, balance)

  shares = @members.map(member => Int(member.shares))
  awards = final_award.split_by_weights(shares) else panic("every member has a share")
  balances = balance.split_by_weights(shares) else panic("every member has a share")

  var portions = List<Portion>()
  for at, member in @members {
    portions.push(Portion { member: member.name, final_award: awards[at], balance: balances[at] })
  }

  portions
}

// Each member has one portion, which is within a cent of their exact share of each amount.
pub spec fn Team.shares_fairly(
  self,
  portions: [Portion],
  final_award: Money,
  balance: Money,
) -> Bool {
  all_shares = @members.sum(member => member.shares)
  portions.size == @members.size and every at, member in @members {
    portions[at].member == member.name
      and is_within_a_cent(portions[at].final_award, final_award, member.shares, all_shares)
      and is_within_a_cent(portions[at].balance, balance, member.shares, all_shares)
  }
}

spec fn is_within_a_cent(portion: Money, whole: Money, shares: Int, all_shares: Int) -> Bool {
  -all_shares < portion.units * all_shares - whole.units * shares < all_shares
}
