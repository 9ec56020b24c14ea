// Who may do what. Queries and mutations get their rows from these functions, and don't test the
// user themselves.

import server/backend { User }
import ./state { Boat, State }

// Every boat, by id.
pub fn fleet(db: State, _user: User) -> Map<Text, Boat> { db.boats.all().to_map() }
