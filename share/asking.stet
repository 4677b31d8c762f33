// The limits on requests, which the page explains and the server enforces.
pub const days_open = 30
pub const most_open_requests = 3
pub const fewest_stars_to_recommend = 4
