// The query strings that several routes read.
import server/http

pub type PageSize = Int where 1 <= it <= 200

// `from` is the previous page's `next`.
pub data PageQuery is http.Query { from: Text = "", limit: PageSize = 50 }

// An inspector names the knitter. Without one, a caller gets their own records.
pub data KnitterQuery is http.Query { knitter: Text? }
