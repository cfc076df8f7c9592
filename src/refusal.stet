// The reasons that an edit to a wedding is refused, and what the client is told of each.
import error

pub table Refusal       | status: u16 | message: Literal {
  listed_twice          | 400         | "A guest is listed twice."
  no_such_party         | 404         | "There's no such party."
  no_such_guest         | 404         | "There's no such guest."
  no_such_dish          | 404         | "There's no such dish."
  no_such_table         | 404         | "There's no such table."
  no_such_rule          | 404         | "There's no such rule."
  same_guest            | 422         | "That takes two different guests."
  not_in_party          | 422         | "A party can answer only for its own named places."
  not_on_menu           | 422         | "That dish isn't on the menu."
  dish_is_chosen        | 409         | "A guest has chosen that dish."
  guest_declined        | 409         | "That guest has declined."
  seating_changed       | 409         | "A guest isn't at the table that their move is from."
  table_full            | 409         | "A table would have more guests than seats."
  kept_apart            | 409         | "Two guests who must be kept apart would share a table."
  rule_exists           | 409         | "Those two are already kept apart."
  guest_has_rule        | 409         | "Remove the guest's keep-apart rules first."
  dish_missing          | 409         | "A guest who's coming hasn't chosen a dish."
  name_in_order         | 409         | "Caterers may see a name. Reword or allow the texts in GET /meals/names."
  meals_closed          | 409         | "Meals are closed. Only the couple can reopen them."
  meals_open            | 403         | "There's no order until the couple closes meals."
  ask_the_couple        | 409         | "The seating has changed since you declined. Please ask the couple."
  allergy_would_be_lost | 409         | "Read the allergies again, and keep each or list it in may_remove."
  over_quota            | 409         | "The wedding has as many of those as it may."
}

// A party isn't told about the seating plan, least of all that one of them has a keep-apart rule.
pub fn Refusal.for_party(self) -> Refusal {
  if self is :table_full | :kept_apart { :ask_the_couple } else { self }
}

pub fn Refusal.to_error(self) -> error.Error { error.new(@status, "{@message}", code: "{self}") }
