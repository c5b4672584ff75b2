// Odile, who has a cart. Her taste is fixed and public, and ignores qualities.
import ./catalog { Item }

// Thursday, counting Monday as 0.
pub const opening_day = 3

// She's sick of her stock, and takes this much off its worth.
const markdown = 3

// `stock` is what she started the week with, wherever it is now.
pub data Peddler { stock: List<Item> = [] }

pub fn Peddler.value(self, item: Item) -> Int {
  if @stock.has(item) { item.worth - markdown } else { item.worth }
}

// Like a resident, she has to gain.
pub fn Peddler.accepts(self, offered: Item, owned: Item) -> Bool { @value(offered) > @value(owned) }
