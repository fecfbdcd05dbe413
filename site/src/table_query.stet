import extra/data_table { Query }

// The search, filter, order and page that a table keeps in its screen's address. A screen calls
// this for its table and again for the server, since an awaited query runs before the screen is
// drawn, and can only use its parameters.
pub fn query_of(search: Str, filter: Str, sort: Str, page: Int, page_size: Int) -> Query {
  Query { search, filter, sort, page, page_size }
}
