// How lengths, strengths and turns are written for the player, and read back.

// This rounds up, so a wire that's shown as within a limit really is within it.
pub fn centimeters(length: Int) -> Text { tenths(length.ceil_div(10)) }

pub fn milliteslas(strength: Int) -> Text { tenths(strength) }

pub fn turns(halves: Int) -> Text {
  if halves % 2 == 1 { "{halves / 2}½ turns" } else { (halves / 2).with_noun("turn") }
}

fn tenths(count: Int) -> Text { "{count / 10}.{count % 10}" }

type Tenths = Decimal(1)

// Some phones' number pads have only a comma. A finer figure is refused, and never rounded.
pub fn read_tenths(typed: Str) -> Int? { (try Tenths.read(typed.trim().replace(",", "."))).units }

expect ["22.8", " 15", "6,50"].map(read_tenths) == [some(228), some(150), some(65)]
expect ["22.85", "", "weak"].all(typed => read_tenths(typed) is none)
expect centimeters(3300) == "33.0" and centimeters(3301) == "33.1" and centimeters(0) == "0.0"
