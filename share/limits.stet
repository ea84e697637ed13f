// Limits that the server holds to, and that the page tells people about.
pub const max_steps = 8
pub const max_days_to_deadline = 730
pub const max_offers_per_step = 3  // from one shop
pub const max_drawings = 6
