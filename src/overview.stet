// The one query that the register's screens are drawn from.
import server/backend { User }
import ../share/register { Register }
import ./state { State }

pub type Permissions = state.Permissions
pub data Overview { register: Register, may: Permissions }

export query get(user: User, db: State) -> Overview {
  // The page finds each way back for itself, and needs the order to find the newest.
  claim succeeds and db.is_shown_by(result.register)

  Overview { register: db.register_for(user), may: state.permissions(user.role) }
}
