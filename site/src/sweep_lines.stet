// The lines of a sweep's list.
import ../../src/summaries { ItemSummary }
import ../../src/sweep_lists { Line }
import ./labels { Ago, UrgentBadge }
import ./pictures { ItemPicture }

pub view ToFindLine(item: ItemSummary) {
  <li class="card">
    <ItemPicture kind={item.kind}/>
    <div>
      <p class="row"><strong>{item.name}</strong><UrgentBadge item={item}/></p>
      if not item.description.is_blank() { <p class="description">{item.description}</p> }
      <small class="muted">"#{item.number} · Last seen " <Ago at={item.last_seen}/></small>
    </div>
  </li>
}

// An item that nobody needs to look for on this sweep any more.
pub view SettledLine(line: Line) {
  <li>
    <ItemPicture kind={line.item.kind}/>
    <div>
      <a href="/items/{line.item.number}">{line.item.name}</a>
      <small>
        match line.mark {
          :to_find => ""
          :taken_off(reason) => "Off the list. {reason}."
          :not_there => "Looked for, and not there"
          :not_counted => "This sweep doesn't count for it"
        }
      </small>
    </div>
  </li>
}
