// The top of each screen about one revision's results.
import ../../src/results { Results }
import ./layout { BackLink }
import ./revision_card { StatusBadge }

pub view ResultsHeader(shown: Results, is_on_fittings: Bool = false) {
  live revision = shown.revision
  live wearers = shown.sizes.sum(size => size.wearers)

  <title>"{shown.trial_name}, revision {@revision.number}"</title>
  <BackLink href="/trials/{@revision.trial_id}">"All revisions"</BackLink>
  <header>
    <hgroup>
      <h1>"{shown.trial_name}, revision {@revision.number}"</h1>
      <p>
        "{@wearers.with_noun("wearer", "wearers")} counted. "
        if shown.in_wrong_size > 0 {
          "{shown.in_wrong_size} left out for wearing the wrong size. "
        }
        if shown.with_no_size > 0 { "{shown.with_no_size} left out because no size suits them. " }
        {@revision.sheet.changes}
      </p>
    </hgroup>
    <StatusBadge status={@revision.status}/>
    <nav class="segmented" aria-label="Results">
      <a href="/revisions/{@revision.id}" aria-current={if not is_on_fittings { "page" }}>
        "Verdicts"
      </a>
      <a href="/revisions/{@revision.id}/fittings" aria-current={if is_on_fittings { "page" }}>
        "Fittings"
      </a>
    </nav>
  </header>
}
