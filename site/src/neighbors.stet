// The people of Brittle Lane, in the order of their houses.

pub table Neighbor | title: Str {
  abernathy        | "Mrs. Abernathy"
  bellweather      | "Mr. Bellweather"
  castellano       | "Ms. Castellano"
  dunmore          | "Colonel Dunmore"
  eze              | "Dr. Eze"
  finch            | "Old Finch"
  gupta            | "Auntie Gupta"
  halloran         | "Mr. Halloran"
  ito              | "Professor Ito"
  jankowski        | "Big Jankowski"
  kamara           | "Judge Kamara"
  lindqvist        | "Captain Lindqvist"
  moreau           | "Madame Moreau"
}
