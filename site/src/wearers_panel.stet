// A trial's code, and the firefighters who have used it.
import browser
import calls
import icons { Icon }
import widgets/dialog
import widgets/toasts
import ../../src/trials { ShownCode, ShownTrial }

pub view WearersPanel(trial: ShownTrial) {
  live decision = calls.deciding_on(ShownCode { id: trial.id, code: trial.code })

  action copy_link() {
    skip if running

    link = "{window.origin}/join/{trial.code}"
    if await Clipboard.write(link) {
      toasts.show("The link has been copied.", kind: :success)
    } else {
      toasts.show("This browser wouldn't copy {link}", kind: :error, duration: 0s)
    }
  }

  action replace_code() {
    skip if running

    detail = "The old code and its hang tags stop working. Those who have joined stay on the trial."
    if await dialog.confirm("Replace the code?", detail, accept: "Replace") {
      await Server.trials.replace_code(@decision.seen)
    }
  }

  <aside class="card stack">
    <hgroup><h2>"Wearers"</h2><p>"Firefighters join the trial with this code."</p></hgroup>
    <p class="code">{trial.code}</p>
    <div class="row">
      <button on.click={copy_link()}><Icon name={icons.link}/>"Copy link"</button>
      <button class="ghost" on.click={replace_code()}>"Replace code"</button>
    </div>
    if trial.wearers.is_empty() {
      <p class="muted">"Nobody has joined yet."</p>
    } else {
      <h3>{trial.wearers.size.with_noun("has joined", "have joined")}</h3>
      <ul class="wearers">
        for i, name in trial.wearers key i { <li>{name}</li> }
      </ul>
    }
  </aside>
}
