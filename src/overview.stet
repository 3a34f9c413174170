// The one query that the register's screens are drawn from.
import server/backend { User }
import ../share/register { Register }
import ./state { State }

pub type OwnWork = state.OwnWork
pub type Permissions = state.Permissions

// `approvers` has the present name of everyone who has approved a release, by their id.
pub data Overview { register: Register, approvers: Map<Text, Text>, may: Permissions, own: OwnWork }

export query get(user: User, db: State) -> Overview {
  // The page finds each way back for itself, and needs the order to find the newest.
  claim succeeds and db.is_shown_by(result.register)

  register = db.register_for(user)
  approver_ids = register.releases.filter_map(release => release.approval?.approver_id)
  approvers = Map.of(approver_ids, id => (copy id, db.name_of(id)))
  own = db.own_work(user, register)
  Overview { register, approvers, may: state.permissions(user.role), own }
}
