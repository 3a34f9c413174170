// What each role may see and do. The other parts of state.stet ask `permissions`, or take an
// `Editor`, before they change the register.
part of state

// The page is sent this, so that it offers only what the server would allow.
pub data Permissions {
  edit_register: Bool,
  approve_with_way_back: Bool,
  approve_with_no_way_back: Bool,
  approve_with_new_kinds: Bool,
  approve_with_doubts: Bool,
  approve_own_work: Bool,
  remove_any_kind: Bool,
  decide: Bool,
  manage_people: Bool,
}

pub fn permissions(rank: Int) -> Permissions {
  Permissions {
    edit_register: rank >= Role.developer.rank(),
    approve_with_way_back: rank >= Role.deputy.rank(),
    approve_with_no_way_back: rank >= Role.manager.rank(),
    approve_with_new_kinds: rank >= Role.manager.rank(),
    approve_with_doubts: rank >= Role.manager.rank(),
    approve_own_work: rank >= Role.manager.rank(),
    remove_any_kind: rank >= Role.manager.rank(),
    decide: rank >= Role.manager.rank(),
    manage_people: rank >= Role.manager.rank(),
  }
}

// ## Reading
// Everyone who can sign in is on the team, so a User is all that it takes.

pub fn State.register_for(self, _user: User) -> Register { @register() }

pub fn State.history_for(
  self,
  _user: User,
) -> read store.Table<(Text, Text), Event, store.InMemory, EventIndexes> {
  from self

  @history
}

// The ids of the corrections that cover this release, or are about this kind of data.
pub fn State.corrections_about(self, _user: User, subject_id: Str) -> List<Text> {
  @corrections.all()
    .values()
    .filter_map(it => if it.kind_id == subject_id or it.release_ids.has(subject_id) {
      copy it.id
    } else {
      none
    })
}

// The drafts that someone has added or changed, the releases that they approved, the kinds that
// they listed, and the corrections that they proposed.
pub data OwnWork {
  draft_ids: List<Text>,
  approved_ids: List<Text>,
  kind_ids: List<Text>,
  correction_ids: List<Text>,
}

pub fn State.own_work(self, user: User, register: Register) -> OwnWork {
  draft_ids = register.releases.filter_map(it => if it.is_approved() { none } else { copy it.id })
  OwnWork {
    draft_ids: draft_ids.filter(id => @has_worked_on(user.id, id)),
    approved_ids: register.releases.filter_map(it => if it.approval?.approver_id == user.id {
      copy it.id
    } else {
      none
    }),
    kind_ids: @kinds.all().keys().filter(id => @has_listed(user.id, id)),
    correction_ids: register.corrections.filter_map(it => if it.signature.author_id == user.id {
      copy it.id
    } else {
      none
    }),
  }
}

// ## Editing

// A caller who may edit the register. Only `editor` makes one, so a mutation can't skip the check.
pub check Editor { id: Text, may: Permissions }

pub fn editor(tx: Tx) -> Editor {
  may = permissions(tx.role)
  if not may.edit_register {
    fail calls.forbidden(
      "Viewers can't change the register. Ask a manager to make you a developer."
    )
  }

  Editor { id: tx.user_id, may }
}
