// What the page's tables share.
import extra/data_table { Query }

// No table is split into pages, since a row that's out of sight could be a position.
pub const every_row = Query { page_size: 1_000_000 }
