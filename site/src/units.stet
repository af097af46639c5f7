// How lengths and strengths are written for the player.

// This rounds up, so a wire that's shown as within a limit really is within it.
pub fn centimeters(length: Int) -> Text { tenths(length.ceil_div(10)) }

pub fn milliteslas(strength: Int) -> Text { tenths(strength) }

fn tenths(count: Int) -> Text { "{count / 10}.{count % 10}" }

expect centimeters(3300) == "33.0" and centimeters(3301) == "33.1" and centimeters(0) == "0.0"
