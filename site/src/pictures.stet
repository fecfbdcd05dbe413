// The small pictures that make places easy to tell apart at a glance.
import icons { Icon }
import ../../share/kinds { PlaceKind }

pub view PlacePicture(kind: PlaceKind) {
  <span class="picture place-picture"><Icon name={place_icon(kind)}/></span>
}

table place_icon(kind: PlaceKind) -> icons.Drawing {
  :pool      => icons.waves_ladder
  :beach     => icons.tree_palm
  :dining    => icons.utensils
  :bar       => icons.martini
  :spa       => icons.flower_2
  :sports    => icons.dumbbell
  :children  => icons.toy_brick
  :garden    => icons.trees
  :lounge    => icons.sofa
  :transport => icons.bus
  :other     => icons.map_pin
}
