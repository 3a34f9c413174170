// Bringing a correction into a draft that's behind, from its page or with its approval.
part of state

pub fn State.use_correction(edit self, editor: Editor, edit tx: Tx, id: Str, shown: Lag) {
  claim if succeeds {
    @has_used_just(old self, id, [shown]) and @has_same_approvals(old self)
  }

  draft = @draft(editor, id)
  @save_draft(editor, id, @catch_up(@register(), draft, [copy shown]))
  @record(editor, edit tx, id, describe_edit(draft, shown.kind_name, shown.counts))
}

// Returns the draft with the chosen corrections. They come from the browser, so each has to be a
// warning that's still true.
fn State.catch_up(self, register: Register, draft: Release, chosen: [Lag]) -> Release {
  claim succeeds == (every lag in chosen { lags_of(register, draft).has(lag) })
  claim if succeeds { identical(result, caught_up(draft, chosen)) }
  claim if succeeds {
    every lag in chosen {
      any kind in register.kinds { lag.fits(draft, kind) }
    }
  }

  claim if succeeds { has_only_caught_up(register, draft, result) }
  claim if succeeds {
    every kind_id, declared in result.declarations {
      draft.declarations.get(kind_id) == declared
        or (@kinds.row(kind_id) is some(kind) and kind.lists_all_of(declared))
    }
  }

  current = lags_of(register, draft)
  if chosen.first_where(lag => not current.has(lag)) is some(stale) {
    fail calls.invalid(
      "{stale.kind_name} has changed since you saw that warning. Look again before you use a correction."
    ).with_code("changed_elsewhere")
  }

  if not chosen.all(lag => @lists(lag.kind_id, lag.counts)) {
    panic("what counts only names formats that are listed")
  }

  caught_up(draft, chosen)
}

// ## What it means to use just the chosen corrections

// Whether just that draft has changed, and it has taken just the chosen corrections, none of which
// overwrote anything but what its warning was about.
pub spec fn State.has_used_just(self, before: State, id: Str, chosen: [Lag]) -> Bool {
  opaque

  (some(was), some(now)) = (before.releases.row(id), @releases.row(id)) else return false
  @releases.differs_only_at(before.releases, id)
    and behind.has_taken_just(now, was, chosen)
    and every lag in chosen {
      any kind in before.kinds.all().values() { lag.fits(was, kind) }
    }
}
