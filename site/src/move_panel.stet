// One move, explained for each kind of data.
import icons { Icon }
import ../../share/register { Kind, Register, Release }
import ../../share/review
import ../../share/safety { Outcome }
import ../../share/versions
import ./move_grid { Move }
import ./verdicts { VerdictIcon }

pub view MovePanel(register: Register, start: Release, destination: Release, on.choose: Move) {
  live move = Move { from: start.version, to: destination.version }

  <aside id="move-panel" class="card stack move-panel" aria-label="The chosen move">
    <div class="move-ends">
      <ReleaseSelect
        label="From"
        releases={register.releases}
        version={@move.from}
        on.choose={on.choose(Move { ..@move, from: value })}
      />
      <button
        class="ghost icon"
        aria-label="Swap"
        data-tip="Swap"
        on.click={on.choose(Move { from: @move.to, to: @move.from })}
      >
        <Icon name={icons.arrow_right_left}/>
      </button>
      <ReleaseSelect
        label="To"
        releases={register.releases}
        version={@move.to}
        on.choose={on.choose(Move { ..@move, to: value })}
      />
    </div>
    if start.id == destination.id {
      <p class="muted">"Choose two different releases."</p>
    } else {
      <Findings register={register} start={start} destination={destination}/>
    }
  </aside>
}

view ReleaseSelect(label: Str, releases: List<Release>, version: Text, on.choose: Text) {
  <label>
    {label}
    <select value={version} on.change={on.choose(value)}>
      for release in releases {
        <option value={release.version}>{release.version}</option>
      }
    </select>
  </label>
}

view Findings(register: Register, start: Release, destination: Release) {
  live verdict = safety.verdict(register.kinds, start, destination)
  live direction = if versions.is_older(start.version, destination.version) {
    "upgrade"
  } else {
    "rollback"
  }

  <p class="alert {verdicts.tone(@verdict)}" role="status">
    match @verdict {
      :safe => "This {@direction} is safe."
      :unreadable => "This {@direction} makes data unreadable."
      :blank => "A blank makes this {@direction} unsafe."
    }
  </p>
  if register.kinds.any(
    kind => uncorrected_outcome(register, kind, start, destination) is not none
  ) {
    <small>"This answer rests on a correction."</small>
  }
  <ul class="findings">
    for kind in register.kinds {
      outcome = safety.outcome_for(kind, start, destination)
      own_verdict = outcome.verdict()
      <li>
        <span class="move move-{own_verdict.name}"><VerdictIcon verdict={own_verdict}/></span>
        <div>
          <strong>{kind.name}</strong>
          <p class="muted">{verdicts.explanation(outcome, start.version, destination.version)}</p>
          if uncorrected_outcome(register, kind, start, destination) is some(frozen) {
            <p class="corrected">
              "Corrected. As frozen, {verdicts.explanation(frozen, start.version, destination.version)}"
            </p>
          }
        </div>
      </li>
    }
  </ul>
  if @direction == "rollback" and @verdict is :safe {
    if not destination.is_approved() {
      <small>"{destination.version} is still a draft, so it doesn't count as a way back."</small>
    } else if register.is_withdrawn(destination) {
      <small>"{destination.version} was withdrawn, so it doesn't count as a way back."</small>
    } else if not review.is_predecessor(destination, of: start) {
      <small>
        "{destination.version} is a prerelease, so it doesn't count as a way back from {start.version}."
      </small>
    }
  }
}

// What the frozen declarations would give for this kind, if a correction has made it something
// else.
fn uncorrected_outcome(
  register: Register,
  kind: Kind,
  start: Release,
  destination: Release,
) -> Outcome? {
  frozen = safety.outcome(
    register.frozen_declaration(start, kind),
    register.frozen_declaration(destination, kind),
  )
  if frozen == safety.outcome_for(kind, start, destination) { none } else { frozen }
}
