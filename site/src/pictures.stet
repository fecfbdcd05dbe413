// The small pictures that make places and items easy to tell apart at a glance.
import icons { Icon }
import ../../share/kinds { ItemKind, PlaceKind }

pub view PlacePicture(kind: PlaceKind) {
  <span class="picture place-picture"><PlaceIcon kind={kind}/></span>
}

pub view PlaceIcon(kind: PlaceKind) { <Icon name={place_icon(kind)}/> }

pub view ItemPicture(kind: ItemKind) {
  <span class="picture item-picture tint-{Int(kind) % 6 + 1}"><ItemIcon kind={kind}/></span>
}

pub view ItemIcon(kind: ItemKind) { <Icon name={item_icon(kind)}/> }

table place_icon(kind: PlaceKind) -> icons.Drawing {
  :pool      => icons.waves_ladder
  :beach     => icons.tree_palm
  :dining    => icons.utensils
  :bar       => icons.martini
  :spa       => icons.flower_2
  :sports    => icons.dumbbell
  :children  => icons.toy_brick
  :garden    => icons.trees
  :lounge    => icons.sofa
  :transport => icons.bus
  :other     => icons.map_pin
}

table item_icon(kind: ItemKind) -> icons.Drawing {
  :phone     => icons.smartphone
  :wallet    => icons.wallet
  :keys      => icons.key_round
  :documents => icons.id_card
  :jewelry   => icons.gem
  :glasses   => icons.glasses
  :clothing  => icons.shirt
  :bag       => icons.backpack
  :toy       => icons.rabbit
  :book      => icons.book_open
  :medicine  => icons.pill
  :other     => icons.tag
}
