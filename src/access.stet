// Who may do what. It's one workshop, so everyone who can sign in may read every row. An export
// that takes `Staff` is for foremen, and any other test of who the user is belongs in this file.
import server/backend { User }
import ./roles

pub fn is_foreman(user: User) -> Bool { roles.with_rank(user.role) is :foreman }
