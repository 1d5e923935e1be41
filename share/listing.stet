// The limits on every list of calls, which src/call_lists.stet applies. They're in share/ because
// the Team calls page gives its limit in a notice.

// Anyone who joins can add canceled calls, so a list has only so many of them.
pub const canceled_calls_in_agenda = 50
pub const canceled_calls_in_team_list = 1_000

// Recent calls has this many that are booked, and as many again that are canceled.
pub const recent_calls_shown = 50
