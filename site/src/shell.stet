// The frame around the screens that need an account.
import avatar { Avatar }
import icons { Icon }
import router
import ../../src/account
import ../../src/desk
import ../../src/handovers
import ../../src/sweep_lists
import ./desk_link { DeskLink }
import ./layout { Layout }
import ./log_dialog { LogOffer }
import ./my_list_link { MyListLink }

pub view Shell(children: view()) in Layout {
  live me = await Server.account.me()
  live my_sweep = await Server.sweep_lists.mine()
  live notice = await Server.handovers.to_me()
  live alerts = await Server.desk.alerts()

  // Keeps each screen up to date with what everyone else is doing.
  task live { await Server.follow_changes() }

  <div class="shell side">
    <header>
      <a class="brand" href="/"><Icon name={icons.scan_search}/>"One Sweep"</a>
      <nav>
        <a href="/" aria-current={current_if("")}><Icon name={icons.list_ordered}/>"Board"</a>
        if @my_sweep is some(id) { <MyListLink id={id} notice={@notice}/> }
        if @me.is_clerk {
          <DeskLink alerts={@alerts} aria-current={current_if("desk")}/>
        }
        <a href="/items" aria-current={current_if("items")}><Icon name={icons.tags}/>"Items"</a>
        <a href="/shelf" aria-current={current_if("shelf")}><Icon name={icons.archive}/>"Shelf"</a>
        if @me.is_clerk {
          <a href="/places" aria-current={current_if("places")}>
            <Icon name={icons.map_pin}/>"Places"
          </a>
          <a href="/people" aria-current={current_if("people")}>
            <Icon name={icons.users}/>"People"
          </a>
        }
      </nav>
      <div class="row me">
        <a href="/account" aria-label="Your account">
          <Avatar name={@me.name}/>
          <span class="wide-only">{@me.name}<small>{@me.role.name}</small></span>
        </a>
        // This waits for unfinished saves itself, and holds even if the tab is closed meanwhile.
        <button
          class="ghost icon end"
          aria-label="Sign out"
          title="Sign out"
          on.click={Server.sign_out("/")}
        >
          <Icon name={icons.log_out}/>
        </button>
      </div>
    </header>
    <main class="flow">children()</main>
  </div>
  if @me.is_clerk { <LogOffer/> }
}

fn current_if(section: Str) -> Literal? {
  if (router.segments().first() else "") == section { "page" } else { none }
}
