// The releases that people are asking about today: the newest approved one, and the next drafts.
import ../../share/register { Register, Release }
import ../../share/review
import ./badges { WayBackBadge }

const max_drafts = 3

pub view CurrentReleases(register: Register) {
  live drafts = register.releases.filter(release => not release.is_approved()).reversed()

  <div class="current">
    if register.releases.first_where(it => it.is_approved() and not register.is_withdrawn(it))
        is some(newest) {
      <ReleaseCard register={register} release={newest} caption="Newest approved"/>
    }
    for i, draft in @drafts if i < max_drafts {
      <ReleaseCard register={register} release={draft} caption="Awaiting approval"/>
    }
    if @drafts.size > max_drafts {
      <a class="more" href="/releases">
        "and {(@drafts.size - max_drafts).with_noun("more draft", "more drafts")}"
      </a>
    }
  </div>
}

view ReleaseCard(register: Register, release: Release, caption: Str) {
  <a class="card" href="/releases/{release.id}">
    <small>{caption}</small>
    <div class="row">
      <strong class="version">{release.version}</strong> " "
      <WayBackBadge way_back={review.way_back(register, release)}/>
    </div>
    <p class="muted">{release.summary}</p>
  </a>
}
