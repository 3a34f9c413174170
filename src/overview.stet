// The one query that the register's screens are drawn from.
import server/backend { User }
import ../share/register { Register }
import ./state { State }

pub type OwnWork = state.OwnWork
pub type Permissions = state.Permissions

// `names` has the present name of everyone whom the register names, by their id.
pub data Overview { register: Register, names: Map<Text, Text>, may: Permissions, own: OwnWork }

export query get(user: User, db: State) -> Overview {
  // The page finds each way back for itself, and needs the order to find the newest.
  claim succeeds and db.is_shown_by(result.register)

  register = db.register_for(user)
  names = Map.of(author_ids(register), id => (copy id, db.name_of(id)))
  own = db.own_work(user, register)
  Overview { register, names, may: state.permissions(user.role), own }
}

fn author_ids(register: Register) -> List<Text> {
  var ids = register.releases.filter_map(release => release.approval?.approver_id)
  for _, steps in register.withdrawals { ids += steps.map(step => copy step.signature.author_id) }
  for proposed in register.corrections {
    ids.push(proposed.signature.author_id)
    match proposed.status {
      :accepted(acceptance) => ids.push(acceptance.signature.author_id)
      :rejected(rejection) => ids.push(rejection.signature.author_id)
      :open | :taken_back(_) => {}
    }
  }

  ids
}
