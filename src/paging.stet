// How a client asks for one page of a list.
import server/http

pub type PageSize = Int where 1 <= it <= 200

// `from` is the `next` of the previous page.
pub data PageWanted { from: Text = "", limit: PageSize = 50 }
pub PageWanted is http.Query

// What a client gets unless it asks for another.
pub const first_page = PageWanted {}
