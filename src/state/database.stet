// The store and its settings. Rows are held in memory, and each change is synced to a log on disk
// before the reply is sent.
part of state

import server/members
import server/saved_state
import ../roles { Role }

pub const database = saved_state.Database<State>.new()

// Users sign in with an email address that they've shown is theirs. Their session is in a cookie.
pub const store_options: saved_state.Options = saved_state.Options {
  members: members.Options {
    token_transport: :cookie,
    names: :confirmed_emails,
    // So that a farmer who leaves can be removed by another. Any farmer can then demote or disable
    // the rest.
    top_role: Role.farmer.rank(),
  },
}
