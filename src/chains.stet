// Finds the most promising chain of swaps, given what each is thought to cost and bring.
import ./board { Deal }
import ./catalog { Item }

pub data Link {
  deal: Deal,
  // How far the swap can be counted on, from 0 to 1.
  hope: F64,
  // The turns that it takes, including any asking or waiting.
  turns: Int,
  reward: F64,
} where turns >= 1

// A reward loses this much for each turn that it's put off, since rivals are moving meanwhile.
const patience = 0.9

// The best that can be expected from one object, and the link to start with.
type Outlook { promise: F64 = 0.0, first: Link? = none }

// Returns the chain with the highest expected reward that fits in the turns. It's empty if no
// chain brings anything.
pub fn best_chain(start: Item, turns: Size, links: [Link]) -> List<Link> {
  // By the turns that are left, and then by the object that's held.
  var outlooks = List.filled(turns + 1, List.filled(Item.all.size, Outlook {}))
  for left in 1..=turns {
    for link in links {
      if link.turns > left { continue }
      later = outlooks[left - link.turns][Int(link.deal.gets)].promise
      promise = link.hope * patience.powi(link.turns) * (link.reward + later)
      edit outlook = outlooks[left][Int(link.deal.gives)]
      if promise > outlook.promise { outlook = Outlook { promise, first: link } }
    }
  }

  var chain = List<Link>(), held = start, left: Int = turns
  while outlooks[left][Int(held)].first is some(link) {
    chain.push(link)
    held = link.deal.gets
    left -= link.turns
  }

  chain
}
