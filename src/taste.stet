// What a resident thinks of an object, and when they will swap.
import ./catalog { Item, Quality }

// `bonus` is what a quality adds to an object's worth, in the eyes of someone who feels this way.
pub table Feeling | bonus: Int {
  adores          | 3
  likes           | 2
  hates           | -2
}

pub data Taste { adores: Quality, likes: Quality, hates: Quality }

// One part of a taste, as a resident blurts it out at a swap.
pub data Remark { feeling: Feeling, quality: Quality }

// Every taste that a resident can have: no quality stirs two feelings.
pub const all_tastes: List<Taste> = list_tastes()

fn list_tastes() -> List<Taste> {
  var tastes = List<Taste>()
  for adores in Quality.all {
    for likes in Quality.all {
      for hates in Quality.all {
        if adores != likes and adores != hates and likes != hates {
          tastes.push(Taste { adores, likes, hates })
        }
      }
    }
  }

  tastes
}

pub fn Taste.quality(self, feeling: Feeling) -> Quality {
  claim if feeling == :adores { result == @adores }
  claim if feeling == :likes { result == @likes }
  claim if feeling == :hates { result == @hates }

  match feeling {
    :adores => @adores
    :likes => @likes
    :hates => @hates
  }
}

fn Taste.bonus(self, feeling: Feeling, item: Item) -> Int {
  if item.has(@quality(feeling)) { feeling.bonus } else { 0 }
}

pub fn Taste.value(self, item: Item) -> Int {
  claim result
    == item.worth
      + (if @adores == item.first or @adores == item.second { 3 } else { 0 })
      + (if @likes == item.first or @likes == item.second { 2 } else { 0 })
      - (if @hates == item.first or @hates == item.second { 2 } else { 0 })

  item.worth + @bonus(:adores, item) + @bonus(:likes, item) + @bonus(:hates, item)
}

// A resident has to gain, so a tie is a refusal.
pub fn Taste.accepts(self, offered: Item, owned: Item) -> Bool {
  claim result == (@value(offered) - @value(owned) >= 1)

  @value(offered) > @value(owned)
}

// Returns the strongest feeling that favors the offered object over the owned one.
pub fn Taste.remark(self, offered: Item, owned: Item) -> Remark? {
  // A resident who gives up something of more worth always has a reason to name.
  claim if @accepts(offered, owned) and offered.worth <= owned.worth { result is not none }
  claim if result is some(remark) { remark.quality == @quality(remark.feeling) }

  feeling = try Feeling.all.first_where(each => @bonus(each, offered) > @bonus(each, owned))
  Remark { feeling, quality: @quality(feeling) }
}
