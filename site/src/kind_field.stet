import editing { Draft }
import ../../share/kinds { ItemKind }

// Asks what kind an item or a thing is.
pub view KindField(edit kind: Draft<ItemKind>) {
  <label>
    "Kind"
    <select value={edit @kind}>
      for choice in ItemKind.all { <option value={choice.name}>{choice.label}</option> }
    </select>
  </label>
}
