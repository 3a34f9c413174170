// The warnings that a draft is behind a correction, each with its way to use that correction.
import calls
import icons { Icon }
import ../../share/behind { Lag }
import ../../src/declarations

pub view LagWarning(lag: Lag, children: view()) {
  <li class="lag">
    <Icon name={icons.triangle_alert}/>
    <div>
      <p>
        "It's behind on {lag.kind_name}: {lag.version} has been corrected to {lag.counts.in_words()}."
      </p>
      children()
    </div>
  </li>
}

pub view UseButton(release_id: Text, lag: Lag) {
  live decision = calls.deciding_on(lag)

  <button
    class="small"
    aria-label="Use the correction for {lag.kind_name}"
    on.click={await Server.declarations.use_correction(release_id, @decision.seen)}
  >
    "Use the correction"
  </button>
}

// A tick is for the warning as it was shown, so it goes if that changes.
pub view UseBox(lag: Lag, edit chosen: List<Lag>) {
  <label>
    <input
      type="checkbox"
      aria-label="Use the correction for {lag.kind_name}"
      data-never-store=""
      checked={@chosen.has(lag)}
      on.change={
        @chosen.retain(it => it.kind_id != lag.kind_id)
        if checked { @chosen.push(lag) }
      }
    />
    "Use the correction"
  </label>
}
