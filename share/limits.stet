// Limits that the server holds to, and that the page tells people about.
pub const max_steps = 8
pub const max_days_to_deadline = 730
pub const max_offers_per_step = 3   // from one shop
pub const max_offers_per_part = 48  // from one shop, including those for removed steps
pub const max_drawings = 6

// Anyone can join, so no one designer may fill the board, or the server's memory.
pub const max_open_parts = 200
pub const max_parts = 5_000
