// The most that a file of logs may have.

pub const max_megabytes = 50
pub const max_bytes = max_megabytes * 1_000_000

// The header and blank lines aren't rows.
pub const max_rows = 100_000

pub const max_runs = 2000

// The searched events in one run.
pub const max_events = 500

// The floors, and also the loads.
pub const max_facet_names = 20

// A letter with its accents is one character.
pub const max_name_length = 40

// In seconds.
pub const max_time = 86_400
