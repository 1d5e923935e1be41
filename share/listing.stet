// Anyone who joins can add canceled calls, so a list has only so many of them.
pub const canceled_calls_in_agenda = 50
pub const canceled_calls_in_team_list = 1_000
