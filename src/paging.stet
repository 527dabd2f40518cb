// What the lists that come in pages have in common.

pub type PageSize = Int where 1 <= it <= 200

pub const usual_size: PageSize = 50
