// Everything and everyone that a town can have.

pub type Quality = shiny | noisy | antique | cozy | spooky | tasty | speedy | handy

// `worth` is the town's common opinion, and is all that a trader cares about.
pub table Item     | title: Str         | worth: Int | first: Quality | second: Quality {
  paper_clip       | "paper clip"       | 1          | :shiny         | :handy
  candy_skull      | "candy skull"      | 1          | :spooky        | :tasty
  darned_sock      | "darned sock"      | 1          | :antique       | :cozy
  spinning_top     | "spinning top"     | 1          | :noisy         | :speedy
  fish_pen         | "fish pen"         | 2          | :speedy        | :handy
  honey_jar        | "honey jar"        | 2          | :cozy          | :tasty
  doorknob         | "doorknob"         | 2          | :shiny         | :antique
  rubber_bat       | "rubber bat"       | 2          | :noisy         | :spooky
  roller_skate     | "roller skate"     | 3          | :noisy         | :speedy
  teapot           | "teapot"           | 3          | :shiny         | :cozy
  fruitcake        | "fruitcake"        | 3          | :antique       | :tasty
  lantern          | "lantern"          | 3          | :spooky        | :handy
  camp_stove       | "camp stove"       | 4          | :tasty         | :handy
  cuckoo_clock     | "cuckoo clock"     | 4          | :noisy         | :antique
  toboggan         | "toboggan"         | 4          | :cozy          | :speedy
  crystal_ball     | "crystal ball"     | 4          | :shiny         | :spooky
  cheese_wheel     | "cheese wheel"     | 5          | :tasty         | :speedy
  tuba             | "tuba"             | 5          | :shiny         | :noisy
  stuffed_raven    | "stuffed raven"    | 5          | :antique       | :spooky
  hammock          | "hammock"          | 5          | :cozy          | :handy
  generator        | "generator"        | 6          | :noisy         | :handy
  suit_of_armor    | "suit of armor"    | 6          | :shiny         | :antique
  beehive          | "beehive"          | 6          | :noisy         | :tasty
  velvet_coffin    | "velvet coffin"    | 6          | :cozy          | :spooky
  penny_farthing   | "penny-farthing"   | 7          | :antique       | :speedy
  espresso_machine | "espresso machine" | 7          | :shiny         | :tasty
  loom             | "loom"             | 7          | :cozy          | :handy
  snowmobile       | "snowmobile"       | 8          | :noisy         | :speedy
  mummy            | "mummy"            | 8          | :antique       | :spooky
  truffle_pig      | "truffle pig"      | 8          | :tasty         | :handy
  pipe_organ       | "pipe organ"       | 9          | :noisy         | :spooky
  alpaca_herd      | "alpaca herd"      | 9          | :cozy          | :handy
  speedboat        | "speedboat"        | 9          | :shiny         | :speedy
  ice_cream_van    | "ice cream van"    | 10         | :tasty         | :speedy
  carousel         | "carousel"         | 10         | :shiny         | :noisy
  steam_tractor    | "steam tractor"    | 10         | :antique       | :handy
  bakery           | "bakery"           | 11         | :cozy          | :tasty
  ghost_ship       | "ghost ship"       | 11         | :antique       | :spooky
  zeppelin         | "zeppelin"         | 11         | :shiny         | :speedy
  house            | "house"            | 13         | :cozy          | :handy
}

// The house is the best possession in any town.
claim every item: Item { item == :house or item.worth < Item.house.worth }

pub fn Item.has(self, quality: Quality) -> Bool { @first == quality or @second == quality }

// Each has a different initial, so that one letter is enough to name them.
pub table Resident | title: Str | whereabouts: Str {
  agatha           | "Agatha"   | "up a ladder, dusting her weathervane"
  barnaby          | "Barnaby"  | "teaching a goose to sit"
  cordelia         | "Cordelia" | "alphabetizing her soup"
  dmitri           | "Dmitri"   | "losing at chess to a cat"
  esme             | "Esme"     | "ironing the morning paper"
  fitz             | "Fitz"     | "fishing in the rain barrel"
  gertrude         | "Gertrude" | "knitting a scarf for the lamppost"
  hugo             | "Hugo"     | "rehearsing his own eulogy"
  ingrid           | "Ingrid"   | "timing her snails"
  jasper           | "Jasper"   | "painting his lawn a better green"
  kiki             | "Kiki"     | "on the roof, arguing with a cloud"
  leopold          | "Leopold"  | "in the bath, wearing his medals"
}

pub const resident_count = 12

// Whoever owns an object that no trader holds.
pub type Keeper = resident(Resident) | peddler

pub const keepers: List<Keeper> =
  Resident.all.map(resident => Keeper.resident(resident)) + [Keeper.peddler]

pub fn Keeper.title(self) -> Text {
  match self {
    :resident(resident) => resident.title
    :peddler => "Odile"
  }
}

// The traders move in this order. A game has you and one or more of the others.
pub table Trader | title: Str {
  you            | "You"
  magpie         | "Magpie"
  fox            | "Fox"
  tortoise       | "Tortoise"
}

expect Resident.all.size == resident_count
expect Item.all.map(item => item.worth).is_sorted()
expect Item.all.all(item => item.first != item.second)
