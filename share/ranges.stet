// The numbers in a shift that the page uses too.

// An hour on the team's clock, named by when it begins.
pub type Hour = Int where 0 <= it <= 23

// A form shows the message that follows each `where`.
pub type DailyLimit = Int where 1 <= it <= 24, "Choose a limit from 1 to 24."
pub type Weight = Int where 1 <= it <= 100, "Choose a weight from 1 to 100."
