// Who may do what. Each role can do all that the ones before it can.

// The rank is the role's number in server/members, so it's saved with each account.
pub table Role | rank: Int {
  // Reads events, claims stations and answers for them.
  analyst      | 0
  // Enters and revises events, and adds and reopens stations. Adds accounts up to their own role,
  // and disables or enables analysts, or resets their passwords.
  seismologist | 1
  // Disables or enables seismologists too, or resets their passwords.
  admin        | 2
}
