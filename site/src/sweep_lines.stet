// The lines of a sweep's list.
import ../../src/finds
import ../../src/summaries { ItemSummary }
import ../../src/sweep_lists { Line }
import ./labels { NumberAndLastSeen, UrgentBadge }
import ./pictures { ItemPicture }

pub view ToFindLine(item: ItemSummary, is_mine: Bool, on.find) {
  <li class="card">
    <ItemPicture kind={item.kind}/>
    <div>
      <p class="row"><strong>{item.name}</strong><UrgentBadge item={item}/></p>
      if not item.description.is_blank() { <p class="description">{item.description}</p> }
      <NumberAndLastSeen item={item}/>
    </div>
    if is_mine {
      <button aria-label="Found {item.name}" on.click={on.find()}>"Found it"</button>
    }
  </li>
}

// An item that nobody needs to look for on this sweep any more.
pub view SettledLine(line: Line) {
  <li class.found={line.mark is :found_here(_, _)}>
    <ItemPicture kind={line.item.kind}/>
    <div>
      <a href="/items/{line.item.number}">{line.item.name}</a>
      <small>
        match line.mark {
          :to_find => ""
          :found_here(spot, _) => if spot.is_blank() {
            "Found here"
          } else {
            "Found here: “{spot}”"
          }
          :taken_off(reason) => "Off the list. {reason}."
          :not_there => "Looked for, and not there"
          :not_counted => "This sweep doesn't count for it"
        }
      </small>
    </div>
    if line.mark is :found_here(_, true) {
      <button
        class="ghost small"
        aria-label="Undo finding {line.item.name}"
        on.click={await Server.finds.undo(line.item.number)}
      >
        "Undo"
      </button>
    }
  </li>
}
