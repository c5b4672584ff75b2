// Finds the most promising chain of swaps, given what each is thought to cost and bring.
import ./board { Deal }
import ./catalog { Item }

pub data Link {
  deal: Deal,
  // How far the swap can be counted on, from 0 to 1.
  hope: F64,
  // The turns that it takes, including any asking or waiting.
  turns: Int,
  reward: F64,
  // It can't be begun until this many turns from now have gone by, which earlier links may fill.
  opens_in: Int = 0,
} where turns >= 1

fn Link.cart_swaps(self) -> Int {
  if @deal.keeper == :peddler { 1 } else { 0 }
}

// Returns the turns that it takes, if it's reached this many turns from now.
fn Link.turns_from(self, spent: Int) -> Int { max(@opens_in - spent, 0) + @turns }

// A reward loses this much for each turn that it's put off, since rivals are moving meanwhile.
const patience = 0.9

// The best that can be expected from one object, and the link to start with.
type Outlook { promise: F64 = 0.0, first: Link? = none }

// Returns the chain with the highest expected reward that fits in the turns, and has one swap with
// the peddler at most. It's empty if no chain brings anything.
pub fn best_chain(start: Item, turns: Size, links: [Link]) -> List<Link> {
  // By the turns that are left, then by the object that's held, and then by the swaps left at the
  // cart.
  var outlooks = List.filled(turns + 1, List.filled(Item.all.size, [Outlook {}; 2]))
  for left in 1..=turns {
    for link in links {
      taken = link.turns_from(turns - left)
      if taken > left { continue }
      weight = link.hope * patience.powi(taken)
      for swaps in link.cart_swaps()..=1 {
        later = outlooks[left - taken][Int(link.deal.gets)][swaps - link.cart_swaps()].promise
        promise = weight * (link.reward + later)
        edit outlook = outlooks[left][Int(link.deal.gives)][swaps]
        if promise > outlook.promise { outlook = Outlook { promise, first: link } }
      }
    }
  }

  var chain = List<Link>(), held = start, left: Int = turns, swaps = 1
  while outlooks[left][Int(held)][swaps].first is some(link) {
    chain.push(link)
    held = link.deal.gets
    left -= link.turns_from(turns - left)
    swaps -= link.cart_swaps()
  }

  chain
}
