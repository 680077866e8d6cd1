// The people of Brittle Lane, in the order of their houses.

pub type Hairdo = bun | bob | curls | fringe | quiff | bald | cap
pub type Extra = nothing | glasses | mustache | beard | earrings

pub table Neighbor | title: Str | skin: Literal | hair: Literal | clothes: Literal | hairdo: Hairdo
    | extra: Extra {
  abernathy   | "Mrs. Abernathy"    | "#f6cfb2" | "#b9b4c4" | "#8d5fa8" | :bun    | :glasses
  bellweather | "Mr. Bellweather"   | "#f3bf9a" | "#b9541e" | "#3f7d55" | :quiff  | :beard
  castellano  | "Ms. Castellano"    | "#dda67b" | "#33201a" | "#d4493c" | :bob    | :earrings
  dunmore     | "Colonel Dunmore"   | "#f0b79c" | "#8e8a86" | "#7d7a3c" | :bald   | :mustache
  eze         | "Dr. Eze"           | "#94603c" | "#221612" | "#2c98a0" | :curls  | :glasses
  finch       | "Old Finch"         | "#ecc3a0" | "#d9d5cd" | "#8a6a44" | :cap    | :beard
  gupta       | "Auntie Gupta"      | "#bf8556" | "#2d2426" | "#e0862a" | :bun    | :earrings
  halloran    | "Mr. Halloran"      | "#f7d2b8" | "#c9962f" | "#4a74b8" | :quiff  | :nothing
  ito         | "Professor Ito"     | "#efcba0" | "#25232b" | "#a8435f" | :fringe | :glasses
  jankowski   | "Big Jankowski"     | "#f2b998" | "#5c3a22" | "#c23b2e" | :bald   | :beard
  kamara      | "Judge Kamara"      | "#85522f" | "#c4c0bd" | "#3b3550" | :curls  | :earrings
  lindqvist   | "Captain Lindqvist" | "#f3c4a5" | "#a59c8c" | "#27466e" | :cap    | :mustache
  moreau      | "Madame Moreau"     | "#f5d3bd" | "#9c2f2a" | "#2f6b62" | :fringe | :earrings
}
