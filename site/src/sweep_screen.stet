// One sweep. Its searcher works from this screen, usually on a phone.
import icons { Icon }
import router
import widgets/dialog
import ../../src/place { Note }
import ../../src/summaries { ItemSummary, SweepSummary }
import ../../src/sweep { End }
import ../../src/sweep_lists { SweepPage }
import ../../src/sweeps
import ./claim_button { ClaimButton }
import ./find_dialog { FindDialog }
import ./handover_dialog { HandoverDialog }
import ./labels { Ago, RunningLongBadge }
import ./log_dialog { LogButton }
import ./pictures { PlacePicture }
import ./shell { Shell }
import ./sweep_lines { SettledLine, ToFindLine }

view SweepScreen(id: Text) at "/sweeps/{id}" in Shell {
  live page = await Server.sweep_lists.one(id)
  live sweep = @page.sweep
  live to_find = @page.lines.filter(line => line.mark is :to_find)
  live settled = @page.lines.filter(line => line.mark is not :to_find)
  var finding: ItemSummary? = none
  var is_handing_over = false

  <title>"Sweep of {@sweep.place.name}"</title>
  <header class="titled">
    <PlacePicture kind={@sweep.place.kind}/>
    <hgroup>
      <h1>{@sweep.place.name}</h1>
      <p>
        if @page.handover is some(handover) {
          "Handed to " <bdi>{@sweep.searcher}</bdi> " by " <bdi>{handover.giver}</bdi> " "
        } else {
          "Claimed by " <bdi>{@sweep.searcher}</bdi> " "
        }
        <Ago at={@sweep.held_since}/>
      </p>
    </hgroup>
    <RunningLongBadge sweep={@sweep}/>
    <LogButton place_id={@sweep.place.id}/>
    if @sweep.end is none and @page.is_mine {
      <button on.click={@is_handing_over = true}><Icon name={icons.handshake}/>"Hand over"</button>
    }
    if @page.may_take_back { <TakeBackButton sweep={@sweep}/> }
  </header>
  <div class="stack sweep">
    if @page.handover is some(handover) and not handover.note.is_blank() {
      <p class="alert description handover-note">
        <span><bdi>{handover.giver}</bdi> ": “{handover.note}”"</span>
      </p>
    }
    if @sweep.end is some(end) {
      <Ending page={@page} end={end}/>
    } else {
      if not @page.tips.is_blank() {
        <p class="tips"><Icon name={icons.lightbulb}/>{@page.tips}</p>
      }
      <h2>"{@to_find.size.with_noun("item", "items")} to look for"</h2>
      <ul class="item-cards to-find">
        for line in @to_find key line.item.number {
          <ToFindLine item={line.item} is_mine={@page.is_mine} on.find={@finding = line.item}/>
        }
      </ul>
    }
    <ul class="list settled">
      for line in @settled key line.item.number { <SettledLine line={line}/> }
    </ul>
    if @sweep.end is none and @page.later > 0 {
      <p class="alert later">
        "This sweep won't count for {@page.later.with_noun("item", "items")}. {@sweep.place.name} will go back on the board."
      </p>
    }
    if @sweep.end is none and @page.is_mine {
      <p class="muted">
        "Found something that isn't on your list? "
        <a href="/items?filter=stage:searching,stage:exhausted">"Look it up"</a>
        ", or log it for the shelf."
      </p>
      <FinishForm id={id} unfound={@to_find.size}/>
    }
  </div>
  if @finding is some(item) {
    <FindDialog item={item} places={[@sweep.place]} on.close={@finding = none}/>
  }
  if @is_handing_over {
    <HandoverDialog sweep={@sweep} on.close={@is_handing_over = false}/>
  }
}

view FinishForm(id: Str, unfound: Int) {
  fn end_sweep(note: Note, is_finished: Bool) {
    if is_finished { return await Server.sweeps.finish(id, note) }

    question = "Leave without finishing?"
    detail = "The place goes back on the board, and this sweep won't count as a search. Your finds are kept."
    if not await dialog.confirm(question, detail, accept: "Leave it") { return }
    await Server.sweeps.leave(id, note)
    router.push("/")
  }

  <form class="card" on.submit={await end_sweep(form)}>
    <div>
      <label>"A note for the desk, if you have one" <textarea name="note"></textarea></label>
    </div>
    if unfound > 0 {
      <p class="muted">
        "Finishing tells the desk that you looked for {unfound.with_noun("item", "items")} here without luck."
      </p>
    }
    <footer>
      <button class="ghost" name="is_finished" value="false">"Leave unfinished"</button>
      <button class="primary" name="is_finished" value="true">
        <Icon name={icons.check}/>"Finish sweep"
      </button>
    </footer>
  </form>
}

view TakeBackButton(sweep: SweepSummary) {
  <button
    on.click={
      question = "Take {sweep.place.name} back from {sweep.searcher}?"
      detail = "Someone else can then claim it, and this sweep won't count as a search."
      if await dialog.confirm(question, detail, accept: "Take it back") {
        await Server.sweeps.take_back(sweep.id)
      }
    }
  >
    "Take back"
  </button>
}

view Ending(page: SweepPage, end: End) {
  <div class="card stack ending" role="status">
    <h2>
      match end.outcome {
        :finished => "Sweep finished"
        :left => "Left unfinished"
        :taken_back => "Taken back by a clerk"
      }
      <small class="muted"><Ago at={end.at}/></small>
    </h2>
    if not end.note.is_blank() { <p class="description">"“{end.note}”"</p> }
    if page.later > 0 {
      <p>
        "{page.sweep.place.name} still has {page.later.with_noun("open search", "open searches")}."
      </p>
    }
    <div class="row">
      <a class="button primary" href="/">"Back to the board"</a>
      if page.may_sweep_again {
        <ClaimButton place_id={page.sweep.place.id}>"Sweep it again"</ClaimButton>
      }
    </div>
  </div>
}
