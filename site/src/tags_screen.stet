// Tags to print and tie to a revision's jackets, so that wearers know just what they have on.
import browser
import icons { Icon }
import ../../share/size_chart { SizeChart }
import ../../src/revisions
import ../../src/trials
import ./layout { BackLink, Shell }
import ./size_wording

view TagsScreen(trial_id: Text, number: Int) at "/trials/{trial_id}/tags/{number}" in Shell {
  live trial = await Server.trials.one(trial_id)
  var origin = ""

  // The server may draw this screen first, and only the browser knows the address.
  task read_origin { @origin = window.origin }

  <title>"Hang tags"</title>
  <BackLink href="/trials/{trial_id}">{@trial.details.name}</BackLink>
  <header class="unprinted">
    <hgroup>
      <h1>"Hang tags"</h1>
      <p>"Tie one to each jacket, so that its wearer reports the right revision and size."</p>
    </hgroup>
    <button class="primary" on.click={Window.print()}><Icon name={icons.printer}/>"Print"</button>
  </header>

  revision = @trial.revisions.first_where(it => it.number == number) else return

  <div class="cards">
    for size in revision.sheet.sizes {
      <div class="tag stack">
        <div class="row">
          <hgroup><h2>{@trial.details.name}</h2><p>"Revision {number}"</p></hgroup>
          <b class="size" style.--letters="{size_wording.longest_word(size)}">{size}</b>
        </div>
        if revision.sheet.chart is some(chart) { <Ranges chart={chart} size={size}/> }
        <p>"Stand, reach and crawl in it. Then tell us where it binds or hangs loose."</p>
        <p class="code">{@trial.code}</p>
        <small>"{@origin}/join/{@trial.code}"</small>
      </div>
    }
  </div>
}

view Ranges(chart: SizeChart, size: Str) {
  <dl>
    for measurement in chart.measurements {
      range = measurement.range_of(size) else panic("a chart covers its revision's sizes")
      <div class="row">
        <dt>{measurement.name}</dt><dd>{size_wording.range(range, chart.unit)}</dd>
      </div>
    }
  </dl>
}
