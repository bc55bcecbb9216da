// How many items a caller may ask for in one page of any list.
pub type PageSize = Int where 1 <= it <= 200

pub const usual_page_size: PageSize = 50
