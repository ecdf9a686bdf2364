import ./norm { Tolerance }

pub type Length = Int where it >= 1

// The limit lets it be doubled, and is far more than any input could save by a switch.
pub type Penalty = Int where 0 <= it <= 1 << 55

pub type Margin = Int where it >= 0
pub type Percent = Int where 0 <= it <= 100

pub data Settings {
  // Input with fewer symbols than this is too short. A text's white space doesn't count.
  min_length: Length = 5,
  // Raise it if input of a known kind is called unfamiliar, and lower it if strangers get a label.
  tolerance: Tolerance = 0.35,
  // What a switch between stretches has to save, in thousandths of a bit. In text it's charged
  // twice unless the switch comes just after white space.
  switch_penalty: Penalty = 16_000,
  // How many telling fragments a result may have.
  max_fragments: Size = 5,
  // How clearly a cell has to differ from its column to be odd, in thousandths of a bit.
  margin: Margin = 12_000,
  // How many of a column's values may be odd if it's to get a label.
  allowed_share: Percent = 25,
}
