// The query that every list takes.
import server/http

pub type PageSize = Int where 1 <= it <= 500

// `cursor` is the `next` of the page before.
pub data PageQuery { cursor: Text = "", limit: PageSize = 100 }
pub PageQuery is http.Query
