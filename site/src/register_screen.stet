// Every item, in a table whose search, filter and order are kept in the address.
import icons { Icon }
import locale
import extra/data_table { Column, DataTable, FilterOption }
import ../../share/stage { Stage }
import ../../src/account
import ../../src/register { Listing }
import ./as_typed { AsTyped }
import ./labels { StageBadge, UrgentBadge }
import ./pictures { ItemPicture }
import ./shell { Shell }
import ./table_query { query_of }

view RegisterScreen(
  edit search: Text = "",
  edit filter: Text = "",
  edit sort: Text = "",
  edit page: Int = 1,
  edit page_size: Int = 25,
) at "/items" in Shell {
  live me = await Server.account.me()
  live query = query_of(@search, @filter, @sort, @page, @page_size)
  live found = await Server.register.page(query_of(@search, @filter, @sort, @page, @page_size))
  live table = data_table.table(
    @found.rows,
    it => "{it.item.number}",
    columns(@me.is_clerk),
    @query,
    default_sort: "-number",
    server_total: @found.total,
    is_loading: @found.query != @query,
    on.query: (@search, @filter, @sort, @page, @page_size) = value.parts(),
  )

  <title>"Items"</title>
  <header>
    <hgroup>
      <h1>"Items"</h1><p>"If you've come across something, look it up here to report it found."</p>
    </hgroup>
    if @me.is_clerk {
      <a class="button primary" href="/report"><Icon name={icons.plus}/>"Report an item"</a>
    }
  </header>
  <DataTable table={@table} label="Items" empty="Nothing has been reported missing.">
    view cell(listing, field) { <Cell listing={listing} field={field}/> }
  </DataTable>
}

fn columns(is_clerk: Bool) -> List<Column> {
  stages = Stage.all.map(stage => FilterOption { value: stage.name, label: stage.label })
  all: List<Column> = [
    data_table.column("name", "Item", cell_class: "wrap"),
    data_table.column("number", "Tag", cell_class: "wide-only"),
    data_table.column("stage", "Status", options: stages, cell_class: "card-top"),
    data_table.column("tried", "Places tried", sortable: false, cell_class: "wide-only"),
    data_table.column("last_seen", "Last seen"),
    data_table.column("owner", "Owner", cell_class: "wrap"),
  ]

  all.filter(column => is_clerk or column.field != "owner")
}

view Cell(listing: Listing, field: Str) {
  live item = listing.item

  match field {
    "name" => {
      <span class="named">
        <ItemPicture kind={@item.kind}/>
        <a class="row-link" href="/items/{@item.number}">{@item.name}</a>
        <UrgentBadge item={@item}/>
      </span>
    }
    "number" => "#{@item.number}"
    "stage" => <StageBadge stage={@item.stage}/>
    "tried" => {
      <span class="tried">
        <progress value={listing.tried} max={listing.likely} aria-hidden="true"></progress>
        "{listing.tried} of {listing.likely}"
      </span>
    }
    "last_seen" => "{locale.date_time(@item.last_seen)}"
    "owner" => {
      <bdi>{listing.owner}</bdi>
      if not listing.room.is_blank() {
        <span class="muted">" · " <AsTyped text={listing.room}/></span>
      }
    }
    else => {}  // There are no other columns.
  }
}
