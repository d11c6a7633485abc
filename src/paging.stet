// Which page of a list a caller asks for.
import server/http

pub type PageSize = Int where 1 <= it <= 200

// `from` is the previous page's `next`. Anything else gets the first page.
pub data WantedPage is http.Query { from: Text = "", limit: PageSize = 200 }
