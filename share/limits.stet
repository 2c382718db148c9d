// Limits that both the server and the page's forms go by.
pub const max_nights = 366
