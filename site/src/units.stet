// How lengths, strengths and turns are written for the player.

// This rounds up, so a wire that's shown as within a limit really is within it.
pub fn centimeters(length: Int) -> Text { tenths(length.ceil_div(10)) }

pub fn milliteslas(strength: Int) -> Text { tenths(strength) }

pub fn turns(halves: Int) -> Text {
  if halves % 2 == 1 { "{halves / 2}½ turns" } else { (halves / 2).with_noun("turn") }
}

fn tenths(count: Int) -> Text { "{count / 10}.{count % 10}" }

expect centimeters(3300) == "33.0" and centimeters(3301) == "33.1" and centimeters(0) == "0.0"
