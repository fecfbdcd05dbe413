// How far along an item's search is. `tone` is the class that colors its badge.

pub table Stage | label: Str          | tone: Literal {
  searching     | "Searching"         | "primary"
  exhausted     | "Every place tried" | "warning"
  found         | "Found"             | "success"
  returned      | "Returned"          | ""
  uncollected   | "Never collected"   | ""
  not_found     | "Not found"         | ""
  withdrawn     | "Withdrawn"         | ""
}

// Where a thing that was handed in is now.
pub table ThingStage | label: Str           | tone: Literal {
  on_shelf           | "On the shelf"       | "primary"
  matched            | "Matched"            | "success"
  returned           | "Returned"           | ""
  uncollected        | "Never collected"    | ""
  given_back         | "Given to its owner" | ""
  disposed_of        | "Disposed of"        | ""
  mistake            | "Logged by mistake"  | ""
}

// What a badge needs of either kind of stage.
pub trait Badged {
  label(self) -> Str
  tone(self) -> Literal
}

pub Stage is Badged {
  fn label(self) -> Str { @label }
  fn tone(self) -> Literal { @tone }
}

pub ThingStage is Badged {
  fn label(self) -> Str { @label }
  fn tone(self) -> Literal { @tone }
}
