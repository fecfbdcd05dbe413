// Every thing that has been handed in, in a table whose search and order are kept in the address.
import locale
import extra/data_table { Column, DataTable, FilterOption }
import ../../share/stage { ThingStage }
import ../../src/shelf
import ../../src/summaries { ThingSummary }
import ./labels { StageBadge }
import ./log_dialog { LogButton }
import ./pictures { ItemPicture }
import ./shell { Shell }
import ./table_query { query_of }

view ShelfScreen(
  edit search: Text = "",
  edit filter: Text = "",
  edit sort: Text = "",
  edit page: Int = 1,
  edit page_size: Int = 25,
) at "/shelf" in Shell {
  live query = query_of(@search, @filter, @sort, @page, @page_size)
  live found = await Server.shelf.page(query_of(@search, @filter, @sort, @page, @page_size))
  live table = data_table.table(
    @found.rows,
    it => "{it.tag}",
    columns(),
    @query,
    default_sort: "-found_at",
    server_total: @found.total,
    is_loading: @found.query != @query,
    on.query: (@search, @filter, @sort, @page, @page_size) = value.parts(),
  )

  <title>"Shelf"</title>
  <header>
    <hgroup>
      <h1>"Shelf"</h1><p>"Things that have been handed in, whoever they belong to."</p>
    </hgroup>
    <LogButton class="primary"/>
  </header>
  <DataTable table={@table} label="Things" empty="Nothing has been handed in.">
    view cell(thing, field) { <Cell thing={thing} field={field}/> }
  </DataTable>
}

fn columns() -> List<Column> {
  stages = ThingStage.all.map(stage => FilterOption { value: stage.name, label: stage.label })
  [
    data_table.column("name", "Thing", cell_class: "wrap"),
    data_table.column("tag", "Tag"),
    data_table.column("stage", "Status", sortable: false, options: stages, cell_class: "card-top"),
    data_table.column("place", "Found in", cell_class: "wrap"),
    data_table.column("found_at", "Found at"),
  ]
}

view Cell(thing: ThingSummary, field: Str) {
  match field {
    "name" => {
      <span class="named">
        <ItemPicture kind={thing.kind}/>
        <a class="row-link" href="/shelf/{thing.tag}">{thing.name}</a>
      </span>
    }
    "tag" => "H{thing.tag}"
    "stage" => <StageBadge stage={thing.stage}/>
    "place" => "{thing.place}"
    "found_at" => "{locale.date_time(thing.found_at)}"
    else => {}  // There are no other columns.
  }
}
