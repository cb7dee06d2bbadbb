// Why the yard's rules refuse something. A client is sent the name as a code, and the message.
import error

pub table Refusal       | message: Literal {
  not_on_hand           | "That's more than is on hand."
  not_food              | "That lot isn't food waste."
  row_too_large         | "The row would be heavier than the yard allows."
  row_gone              | "There's nothing left in that row."
  heavier_than_its_mix  | "A row can't weigh more than what went into it."
  heavier_than_screened | "Only a manager can put more on sale than came off the screen."
  not_ready             | "That row hasn't finished heating and curing."
  not_screened          | "A row has to be finished and screened before it's sold."
  already_screened      | "A screened row is kept apart, for sale."
  no_mix                | "No mix with that food was found in what's on hand."
}

pub fn Refusal.error(self) -> error.Error { error.conflict("{@message}", code: "{self}") }
