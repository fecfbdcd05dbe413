// The kinds of place and of item, which choose the picture that's shown beside one.

pub table PlaceKind | label: Str {
  pool              | "Pool"
  beach             | "Beach"
  dining            | "Restaurant"
  bar               | "Bar"
  spa               | "Spa"
  sports            | "Sports"
  children          | "Children's area"
  garden            | "Garden"
  lounge            | "Lobby or lounge"
  transport         | "Transport"
  other             | "Somewhere else"
}

pub table ItemKind | label: Str {
  phone            | "Phone or electronics"
  wallet           | "Wallet or cards"
  keys             | "Keys"
  documents        | "Passport or papers"
  jewelry          | "Jewelry or watch"
  glasses          | "Glasses"
  clothing         | "Clothing"
  bag              | "Bag"
  toy              | "Toy"
  book             | "Book"
  medicine         | "Medicine"
  other            | "Something else"
}
