// Each charm is a keepsake of the year that it was given in.
import ./bracelet { Serial, first_charms }
import ./game { Age }

pub table Keepsake | enamel: Literal | story: Str {
  sun              | "#ffd977"       | ""
  heart            | "#ffadb9"       | ""
  star             | "#b5dcff"       | "Three charms, on a bracelet far too big for you."
  balloon          | "#ff9f94"       | "One candle, and more cake on you than in you."
  cloud            | "#e6efff"       | "The year you stood in every puddle."
  bear             | "#e6bb8f"       | "The bear goes everywhere you go."
  fish             | "#ffb877"       | "A goldfish from the fair, against all advice."
  apple            | "#bfe58d"       | "The first day of school, in stiff new shoes."
  tooth            | "#fffaf0"       | "A gap in your smile, and a coin under the pillow."
  kite             | "#8fe0de"       | "You ran until the wind took it."
  cat              | "#d2c9e8"       | "A stray decides that she lives here now."
  shell            | "#ffd3c2"       | "A whole summer with sand in the sheets."
  crown            | "#ffe38f"       | "Two lines in the school play, both remembered."
  house            | "#f5b3a1"       | "A new house, and a window of your own."
  book             | "#a9c5ff"       | "One more chapter, by flashlight."
  pick             | "#d9b0ff"       | "Three chords, and a door kept shut."
  shield           | "#96e0b5"       | "You lost the final, and sang all the way home."
  flower           | "#ffbfe3"       | "Somebody asked you to dance."
  camera           | "#bdd3dc"       | "You start to notice what won't last."
  leaf             | "#f7c26e"       | "The last autumn of the old routine."
  suitcase         | "#9fd8ef"       | "The bags are by the door. The bracelet fits."
}

pub fn keepsake(serial: Serial) -> Keepsake { Keepsake.all[serial] }

pub fn story(age: Age) -> Str { keepsake(age + first_charms - 1).story }
