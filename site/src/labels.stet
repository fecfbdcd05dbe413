// Small labels that several screens use.
import widgets/relative_time { RelativeTime }
import ../../share/stage { Stage }
import ../../src/summaries { ItemSummary }

pub view StageBadge(stage: Stage) {
  <span class="badge stage {stage.tone}">{stage.label}</span>
}

// Nothing is urgent once the report has been closed.
pub view UrgentBadge(item: ItemSummary) {
  if item.is_urgent and item.stage is :searching | :exhausted | :found {
    <span class="badge danger">"Urgent"</span>
  }
}

pub view Ago(at: Moment) { <RelativeTime at={at} is_past={true}/> }
