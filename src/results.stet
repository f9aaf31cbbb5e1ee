// What a revision's fittings add up to. Only cutters see this.
import server/backend { Staff, User }
import ../share/fit { Fit, Movement, Rating, Report }
import ../share/inclusion
import ../share/jacket { Area, Sheet }
import ../share/size_chart { Measured, SizeChart }
import ../share/tally { Tally }
import ../share/verdict { Verdict }
import ./access
import ./account
import ./revisions { ShownRevision }
import ./state { Fitting, State }

// `tallies` has one for each of the revision's sizes, in their order.
pub data AreaResult { area: Area, tallies: List<Tally>, verdict: Verdict }

pub data SizeCount { key name: Text, wearers: Int }

pub data Results {
  trial_name: Text,
  revision: ShownRevision,
  is_worn: Bool,       // This counts fittings that are left out too.
  in_wrong_size: Int,  // How many are left out for their size, when another suits them.
  with_no_size: Int,   // How many are left out because no size suits them.
  sizes: List<SizeCount>,
  areas: List<AreaResult>,
}

// The fittings that a revision's results rest on, each with its wearer's id.
fn counted_fittings(cutter: Staff, db: State, id: Str, sheet: Sheet) -> List<(Text, Fitting)> {
  // They're this revision's, none has been set aside, and each wearer's size suits them unless a
  // cutter has chosen to count them anyway.
  claim every (wearer_id, fitting) in result {
    db.fitting(id, wearer_id) == fitting and is_to_count(db, (id, wearer_id), fitting.report, sheet)
  }

  // The cutter is never sent to recut a size by someone who is too large or too small for it,
  // unless a cutter asked to hear them.
  claim every (wearer_id, fitting) in result {
    if sheet.chart is some(chart) and is_beyond_a_range(fitting.report, chart) {
      db.counted_anyway.has((id, wearer_id))
    }
  }

  // No wearer is there twice, and no other is left out.
  claim result.all_distinct(((wearer_id, _)) => wearer_id)
  claim every wearer_id: Text {
    if db.fitting(id, wearer_id) is some(fitting)
        and is_to_count(db, (id, wearer_id), fitting.report, sheet) {
      result.any(((listed_id, _)) => listed_id == wearer_id)
    }
  }

  access.fittings_of(db, cutter, id).filter(((wearer_id, fitting)) => {
    db.inclusion((id, wearer_id), fitting.report, sheet).is_counted
  })
}

spec fn is_to_count(db: State, key: (Text, Text), report: Report, sheet: Sheet) -> Bool {
  not db.set_aside.has(key)
    and (inclusion.is_suited(report, sheet, report.size) or db.counted_anyway.has(key))
}

// For some measurement, nothing that the wearer gave lies in a range of the size that they wore.
spec fn is_beyond_a_range(report: Report, chart: SizeChart) -> Bool {
  any asked in chart.measurements {
    every range in asked.ranges {
      every taken in report.measurements {
        if range.size == report.size and taken.name == asked.name {
          taken.length < range.low or taken.length > range.high
        }
      }
    }
  }
}

fn counted_reports(cutter: Staff, db: State, id: Str, sheet: Sheet) -> List<Report> {
  claim result == counted_fittings(cutter, db, id, sheet).map(((_, fitting)) => fitting.report)

  counted_fittings(cutter, db, id, sheet).map(((_, fitting)) => fitting.report)
}

export query of_revision(cutter: Staff, db: State, id: Text) -> Results {
  claim succeeds == (db.revisions.row(id) is some(saved) and db.trials.has(saved.trial_id))
  claim if succeeds {
    db.revisions.row(id) is some(saved)
      and result.revision.id == id
      and adds_up(result, saved.sheet, counted_reports(cutter, db, id, saved.sheet))
  }

  // Each fitting that the chart alone leaves out is in one of the two numbers, and no other is.
  claim if succeeds and db.revisions.row(id) is some(saved) {
    all = access.fittings_of(db, cutter, id)
    result.in_wrong_size == all.count(((wearer_id, it)) => {
      is_left_out_by_chart(db, (id, wearer_id), it.report, saved.sheet)
        and has_a_size(it.report, saved.sheet)
    })
      and result.with_no_size == all.count(((wearer_id, it)) => {
        is_left_out_by_chart(db, (id, wearer_id), it.report, saved.sheet)
          and not has_a_size(it.report, saved.sheet)
      })
  }

  revision = access.revision(db, cutter, id)
  sheet = revision.sheet
  reports = counted_reports(cutter, db, id, sheet)
  inclusions = access.fittings_of(db, cutter, id)
    .map(((wearer_id, fitting)) => db.inclusion((id, wearer_id), fitting.report, sheet))

  Results {
    trial_name: access.trial(db, cutter, revision.trial_id).details.name,
    revision: ShownRevision(id, revision),
    is_worn: db.fitting_count(id) > 0,
    in_wrong_size: inclusions.count(it => it == :wrong_size),
    with_no_size: inclusions.count(it => it == :no_size),
    sizes: sheet.sizes.map(name => SizeCount {
      name,
      wearers: reports.count(it => it.size == name),
    }),
    areas: judge_areas(sheet, reports),
  }
}

fn judge_areas(sheet: Sheet, reports: [Report]) -> List<AreaResult> {
  claim result.size == sheet.areas.size
  claim every i, area in result { is_result_of(area, sheet, i, reports) }

  var areas = List<AreaResult>()
  for position, area in sheet.areas {
    invariant areas.size == position
    invariant every i, done in areas { is_result_of(done, sheet, i, reports) }

    said = sheet.sizes.map(size => tally.ratings_in(reports, size, position))
    prove identical(said, sheet.sizes.map(size => tally.said_in(reports, size, position)))
    areas.push(AreaResult { area, tallies: tally.tallies_of(said), verdict: verdict.judge(said) })
  }

  areas
}

spec fn is_left_out_by_chart(db: State, key: (Text, Text), report: Report, sheet: Sheet) -> Bool {
  not db.set_aside.has(key) and not is_to_count(db, key, report, sheet)
}

spec fn has_a_size(report: Report, sheet: Sheet) -> Bool {
  any size in sheet.sizes { inclusion.is_suited(report, sheet, size) }
}

// The results list the sheet's sizes and areas in its order, each with the right counts.
spec fn adds_up(shown: Results, sheet: Sheet, reports: [Report]) -> Bool {
  shown.sizes.size == sheet.sizes.size
    and shown.areas.size == sheet.areas.size
    and (every i, size in shown.sizes {
      size.name == sheet.sizes[i] and size.wearers == reports.count(it => it.size == size.name)
    })
    and every i, area in shown.areas { is_result_of(area, sheet, i, reports) }
}

spec fn is_result_of(shown: AreaResult, sheet: Sheet, position: Int, reports: [Report]) -> Bool {
  said = sheet.sizes.map(size => tally.said_in(reports, size, position))
  sheet.areas.get(position) == shown.area
    and shown.verdict == verdict.judge(said)
    and shown.tallies == tally.tallies_of(said)
    and shown.tallies.size == sheet.sizes.size
    and every i, counted in shown.tallies {
      tally.is_tally_of(counted, reports, sheet.sizes[i], position)
    }
}

pub data MovementResult { key movement: Movement, tallies: List<Tally> }

pub data NotedRating { key wearer_id: Text, wearer: Text, size: Text, rating: Rating }

// `is_counted` is false for a wearer who is left out by the chart.
pub data PlottedWearer {
  key wearer_id: Text,
  wearer: Text,
  size: Text,
  measurements: List<Measured>,
  fit: Fit,
  is_counted: Bool,
}

// `whole` comes in the same reply so that all of a screen's charts are of the same fittings.
pub data AreaDetail {
  whole: Results,
  movements: List<MovementResult>,
  notes: List<NotedRating>,
  plotted: List<PlottedWearer>,
}

// Breaks down the area at this position on the sheet. The lists are empty if there's no such area.
export query of_area(cutter: Staff, db: State, id: Text, position: Int) -> AreaDetail {
  claim succeeds == (db.revisions.row(id) is some(saved) and db.trials.has(saved.trial_id))
  claim if succeeds and db.revisions.row(id) is some(saved) {
    reports = counted_reports(cutter, db, id, saved.sheet)
    adds_up(result.whole, saved.sheet, reports)
      and if 0 <= position < saved.sheet.areas.size {
        splits_up(result.movements, saved.sheet, position, reports)
      }
  }

  whole = of_revision(cutter, db, id)
  sheet = access.revision(db, cutter, id).sheet
  if not (0 <= position < sheet.areas.size) {
    return AreaDetail { whole, movements: [], notes: [], plotted: [] }
  }

  counted = counted_fittings(cutter, db, id, sheet)
  reports = counted.map(((_, fitting)) => fitting.report)
  movements = Movement.all.map(movement => MovementResult {
    movement,
    tallies: sheet.sizes.map(size => tally.during(movement, reports, size, position)),
  })

  ratings = counted.map(((wearer_id, fitting)) => NotedRating {
    wearer_id,
    wearer: account.name_of(db, wearer_id),
    size: fitting.report.size,
    rating: fitting.report.ratings[position],
  })

  notes = ratings.filter(it => not it.rating.note.is_blank())
  AreaDetail { whole, movements, notes, plotted: plotted_wearers(cutter, db, id, sheet, position) }
}

// Everyone who isn't set aside, or nobody if there's no chart.
fn plotted_wearers(
  cutter: Staff,
  db: State,
  id: Str,
  sheet: Sheet,
  position: Size,
) -> List<PlottedWearer> {
  if sheet.chart is none { return [] }
  access.fittings_of(db, cutter, id)
    .filter(((wearer_id, _)) => not db.set_aside.has((id, wearer_id)))
    .map(((wearer_id, fitting)) => PlottedWearer {
      wearer_id,
      wearer: account.name_of(db, wearer_id),
      size: fitting.report.size,
      measurements: fitting.report.measurements,
      fit: fitting.report.ratings[position].overall(),
      is_counted: db.inclusion((id, wearer_id), fitting.report, sheet).is_counted,
    })
}

spec fn splits_up(shown: [MovementResult], sheet: Sheet, position: Int, reports: [Report]) -> Bool {
  shown.map(it => it.movement) == [Movement.standing, :reaching, :crawling]
    and every chart in shown {
      chart.tallies.size == sheet.sizes.size and every i, counted in chart.tallies {
        tally.is_tally_during(counted, chart.movement, reports, sheet.sizes[i], position)
      }
    }
}

// The results of each of a trial's revisions, oldest first.
export query of_trial(cutter: Staff, db: State, id: Text) -> List<Results> {
  access.revisions_of(db, User.of_staff(cutter), id).map(((key, _)) => of_revision(cutter, db, key))
}
