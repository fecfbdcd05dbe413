// The kinds of place, which choose the picture that's shown beside one.

pub table PlaceKind | label: Str {
  pool              | "Pool"
  beach             | "Beach"
  dining            | "Restaurant"
  bar               | "Bar"
  spa               | "Spa"
  sports            | "Sports"
  children          | "Children's area"
  garden            | "Garden"
  lounge            | "Lobby or lounge"
  transport         | "Transport"
  other             | "Somewhere else"
}
