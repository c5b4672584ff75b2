// Tells what has just happened, or why it can't.
import ./board { Appraisal, Deal, Event, Objection, last_day_reserved }
import ./catalog { Quality, Resident, Trader }
import ./command { Confusion }
import ./prose { day_name, does, mention, paragraph, with_worth }
import ./taste { Remark }

pub const help = """
  These take a turn, and you have two turns a day:
    ask NAME                     learn a resident's tastes, in private
    trade OBJECT                 offer what you hold; a refusal uses the turn too
    reserve OBJECT with PAYMENT  have it held through tomorrow, while you fetch
                                 the payment
    wait                         let the turn go
  These are free:
    town                         every object and its owner
    notes                        the tastes that you know
    look OBJECT, look NAME       what you know of one
    retire                       wait out the week, and see the ending
    help, quit
  The start of a name is enough, and so are a, t, r, w, n and l for commands.
  An object marked (held) is reserved for a rival. Look at it to see how long.

  A resident values an object at its [worth], +3 for the quality they adore, +2
  for the one they like and -2 for the one they hate, and swaps only for a gain.
  You can never swap down in worth, so beware of dead ends. Your rivals see whom
  you visit and what you offer, but don't hear the answers to your questions.
  A resident who refuses you before you've asked them takes offense, and won't
  haggle with you again until you spend a turn on asking them.

  Odile the peddler is your second chance. From Thursday, each trader may swap
  with her once, for stock of the same worth or up to 2 more. Her stock is marked
  (cart), and it's free to ask Odile for her terms.

  """

pub fn introduction(seed: Int) -> Text {
  """
    FROM PAPER CLIP TO HOUSE (town {seed})

    You have a paper clip and one week. So, more or less, does the competition.
    The first to swap their way up to the house wins. If nobody has it by Sunday
    night, the best possession does.

    {help}
    """
}

table delight(quality: Quality) -> Str {
  :shiny   => "I can see my face in it!"
  :noisy   => "The neighbors will be furious!"
  :antique => "It's older than my grudges!"
  :cozy    => "Wake me in the spring!"
  :spooky  => "I shall never sleep again!"
  :tasty   => "I'll fetch a spoon!"
  :speedy  => "Try and catch me now!"
  :handy   => "Think of the chores I could do!"
}

fn exclamation(blurted: Remark?) -> Text {
  remark = blurted else return "Take it. I'm sick of the sight of it."
  match remark.feeling {
    :adores => "I adore {remark.quality} things. {delight(remark.quality)}"
    :likes => "I do like {remark.quality} things."
    :hates => "Good riddance. I hate {remark.quality} things."
  }
}

pub fn tell(event: Event) -> Text {
  trader = event.trader
  news = paragraph(match event.deed {
    :asked(resident) => if trader == :you {
      "You find {resident.title} {resident.whereabouts}."
    } else {
      "{trader.title} calls on {resident.title} for a private word."
    }
    :swapped(deal, _) => "{does(trader, "swap")} the {with_worth(deal.gives)} for {owned(deal)}."
    :reserved(deal) => {
      last_day = day_name(last_day_reserved(event.round))
      payment = with_worth(deal.gives)
      "{does(trader, "reserve")} {owned(deal)} through {last_day}, promising the {payment}."
    }
    :declined(deal) => {
      offer = "{does(trader, "offer")} the {with_worth(deal.gives)} for {owned(deal)}"
      "{offer}, and {if trader == :you { "are" } else { "is" }} shown the door."
    }
    :declined_to_hold(deal) => {
      request = "{does(trader, "ask")} for a reservation"
      terms = "the {with_worth(deal.gets)} against the {with_worth(deal.gives)}"
      "{request}, but {deal.keeper.title()} refuses to hold {terms}."
    }
    :waited => "{does(trader, "sit")} by the fountain."
  })

  :swapped(deal, remark) = event.deed else return news
  news + paragraph("{deal.keeper.title()}: \"{exclamation(remark)}\"", 2)
}

// Follows a refusal that the player has met with.
pub fn offense(resident: Resident) -> Text {
  paragraph("That gave offense: you'll have to ask {resident.title} before you haggle again.", 2)
}

// Introduces a rival's move for an object that the player's visits point to.
pub fn pounce(rival: Trader) -> Text {
  "{rival.title} has been watching your visits, and hurries ahead of you...\n"
}

fn owned(deal: Deal) -> Text { "{deal.keeper.title()}'s {with_worth(deal.gets)}" }

fn appraised(appraisal: Appraisal) -> Text { "the {appraisal.item.title} at {appraisal.value}" }

pub fn explain_objection(objection: Objection) -> Text {
  match objection {
    :game_over => "The race is over."
    :already_asked(resident) => "You've asked {resident.title} already, and tastes don't change."
    :not_in_town(item) => "There's no {item.title} in this town."
    :held_by_trader(item, :you) => "You hold the {item.title} already."
    :held_by_trader(item, trader) =>
      "{trader.title} holds the {item.title}, and won't deal with you."
    :trading_down(gives, gets) =>
      "You won't give the {with_worth(gives)} for the {with_worth(gets)}, which is worth less."
    :is_reserved(item, reservation) => {
      last_day = day_name(reservation.last_day)
      "The {item.title} is held for {mention(reservation.trader)} through {last_day}."
    }
    :reserved_before(item) => "You've had the {item.title} held once, and once is the custom."
    :same_owner(item, keeper) => "{keeper.title()} owns the {item.title} already."
    :cart_not_open => "Odile doesn't open her cart until Thursday morning."
    :had_swap => "You've had your swap with Odile, and it's one each."
    :one_at_a_time(item, reservation) => {
      last_day = day_name(reservation.last_day)
      promise = "Odile is holding the {item.title} for you through {last_day}"
      "{promise}, and won't deal with you for anything else meanwhile."
    }
    :no_gain(gives, gets) =>
      "Odile values {appraised(gets)} and {appraised(gives)}, and swaps only for a gain."
    :offended(resident) =>
      "{resident.title} is offended, and won't haggle with you: ask {resident.title} first."
  }
}

pub fn explain_known_refusal(deal: Deal) -> Text {
  owner = deal.keeper.title()
  "You know that {owner} won't give the {deal.gets.title} for the {deal.gives.title}."
}

pub fn explain_confusion(confusion: Confusion) -> Text {
  match confusion {
    :unknown_command => "That isn't a command. Type help to list them."
    :usage(form) => "Say it like this: {form}"
    :no_such_resident => "No resident has that name. Type town to list them."
    :no_such_item => "Nothing in town has that name. Type town to list what there is."
    :no_such_name => "Nothing and nobody in town has that name."
    :ambiguous(titles) => "Which one: {titles.join(", ")}?"
    :not_held(item) => "You don't hold the {item.title}."
  }
}
