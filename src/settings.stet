import ./norm { Tolerance }

pub type Length = Int where it >= 1

pub data Settings {
  // Input with fewer symbols than this is too short. A text's white space doesn't count.
  min_length: Length = 5,
  // Raise it if input of a known kind is called unfamiliar, and lower it if strangers get a label.
  tolerance: Tolerance = 0.35,
  // How many telling fragments a result may have.
  max_fragments: Size = 5,
}
