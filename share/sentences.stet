// What the page and the server both say, so that a camper gets the same words from each.

// A camper's page says this in place of its button, and the server refuses a late press with it.
pub const speak_to_the_farm = "Your stay has begun. To cancel it, please speak to the farm."

// A camper's page and their mail both say this while their pitch lacks something promised.
pub const pitch_warning = "Your pitch may change, so that we can keep our promise."
