// Who may do what. Each role can do all that the ones before it can.

// The rank is the role's number in server/members, so it's saved with each account.
pub table Role | rank: Int {
  analyst      | 0  // Reads events, and picks arrivals.
  seismologist | 1  // Enters events, adds accounts, and disables analysts or resets their passwords.
  admin        | 2  // Does that to seismologists too.
}
