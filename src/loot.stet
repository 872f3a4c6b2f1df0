// The expedition's belongings.
import ./odds { Tenths }

pub const floods = 7
pub type Flood = Int where 1 <= it <= floods
pub type Worth = Int where 1 <= it <= 3

// `arrives` is the flood for which it's shipped out, and `ease` is the chance of pinching it.
pub table Loot | arrives: Flood | worth: Worth | ease: Tenths {
  kettle       | 1              | 3            | 7
  umbrella     | 1              | 2            | 7
  helmet       | 1              | 2            | 6
  boots        | 1              | 1            | 9
  theodolite   | 2              | 3            | 5
  trousers     | 2              | 2            | 7
  marmalade    | 2              | 1            | 9
  bathtub      | 3              | 3            | 4
  flag         | 3              | 2            | 7
  monocle      | 3              | 1            | 9
  gramophone   | 4              | 3            | 5
  deckchair    | 4              | 2            | 7
  soap         | 4              | 1            | 8
  portrait     | 5              | 3            | 5
  cornet       | 5              | 2            | 7
  slippers     | 5              | 1            | 9
  clock        | 6              | 3            | 4
  wig          | 6              | 2            | 6
  pudding      | 6              | 1            | 9
  harmonium    | 7              | 3            | 4
  ladder       | 7              | 2            | 7
  medal        | 7              | 1            | 9
}

pub const count = Loot.all.size
