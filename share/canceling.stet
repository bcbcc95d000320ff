// A camper's page says this in place of its button, and the server refuses a late press with it.
pub const speak_to_the_farm = "Your stay has begun. To cancel it, please speak to the farm."
