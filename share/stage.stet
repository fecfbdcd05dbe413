// How far along an item's search is. `tone` is the class that colors its badge.

pub table Stage | label: Str          | tone: Literal {
  searching     | "Searching"         | "primary"
  exhausted     | "Every place tried" | "warning"
  found         | "Found"             | "success"
  returned      | "Returned"          | ""
  uncollected   | "Never collected"   | ""
  not_found     | "Not found"         | ""
  withdrawn     | "Withdrawn"         | ""
}
