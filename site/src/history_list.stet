import locale
import ../../src/history { Story }

// An item's history, or a thing's.
pub view History(stories: [Story]) {
  <h2>"History"</h2>
  <ol class="history">
    for i, story in stories key i {
      <li>
        <p>
          {story.text}
          if story.moved is some(moved) {
            " from {locale.date_time(moved.from)} to {locale.date_time(moved.to)}"
          }
        </p>
        match story.verdict {
          some(:not_there) => <p class="muted">"It wasn't there."</p>
          some(:not_counted) => <p class="muted">"That sweep doesn't count for it."</p>
          none => {}
        }
        if not story.note.is_blank() { <p class="description muted">"“{story.note}”"</p> }
        <small class="muted">{locale.date_time(story.at)}</small>
      </li>
    }
  </ol>
}
