// Light levels, as a power meter shows them. They're exact decimals, so that a loss that's right at
// the limit is never tipped either way by rounding.

// A difference between two levels.
pub type Decibels = Decimal(2)

// A level in dBm, within the range of a field meter. The lower it is, the weaker the light.
pub type Level = Decibels where -70 <= it <= 10, "must be from -70 to +10 dBm"

// The decimal mark may be a comma, as it is in Brazil, whatever language the browser is set to.
pub fn parse_decibels(typed: Str) -> Decibels? { Decibels.read(typed.trim().replace(",", ".")) }

// Nearly every level is negative, and a phone's number pad may have no minus key. So a number with
// no sign is taken as negative.
pub fn parse_level(typed: Str) -> Level? {
  text = typed.trim().replace("−", "-")
  has_sign = text.starts_with("-") or text.starts_with("+")
  Level.of(try parse_decibels(if has_sign { text } else { "-{text}" }))
}

// Writes 2.5 or −21.45. The second decimal is left out only if it's zero.
pub fn figure(amount: Decibels) -> Text {
  text = amount.text().replace("-", "−")
  text.strip_suffix("0") else text
}

pub fn signed(amount: Decibels) -> Text {
  if amount > 0 { "+{figure(amount)}" } else { figure(amount) }
}
