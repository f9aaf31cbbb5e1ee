// What a revision's fittings add up to. Only cutters see this.
import server/backend { Staff, User }
import ../share/fit { Fit, Movement, Rating, Report }
import ../share/inclusion { Inclusion }
import ../share/jacket { Area, Sheet }
import ../share/size_chart { Measured, SizeChart }
import ../share/tally { Tally }
import ../share/verdict { Verdict }
import ./access
import ./account
import ./revisions { ShownRevision }
import ./state { Revision, State }

// `tallies` has one for each of the revision's sizes, in their order.
pub data AreaResult { area: Area, tallies: List<Tally>, verdict: Verdict }

pub data SizeCount { key name: Text, wearers: Int }

pub data Results {
  trial_name: Text,
  revision: ShownRevision,
  is_worn: Bool,       // This counts fittings that are left out too.
  in_wrong_size: Int,  // How many are left out for their size, when another suits them.
  with_no_size: Int,   // How many are left out because no size suits them.
  sizes: List<SizeCount>,
  areas: List<AreaResult>,
}

// One wearer's fitting, and whether it's counted.
data Entry { wearer_id: Text, report: Report, inclusion: Inclusion }

// All of a revision's fittings. A query reads them once, and takes the rest from this list.
fn entries_of(cutter: Staff, db: State, id: Str, sheet: Sheet) -> List<Entry> {
  // They're this revision's. One is counted just when it hasn't been set aside, and its wearer's
  // size suits them or a cutter has chosen to count them anyway.
  claim every entry in result {
    db.fitting(id, entry.wearer_id)?.report == entry.report
      and entry.inclusion.is_counted == is_to_count(db, (id, entry.wearer_id), entry.report, sheet)
  }

  // The cutter is never sent to recut a size by someone who is too large or too small for it,
  // unless a cutter asked to hear them.
  claim every entry in result {
    if entry.inclusion.is_counted
        and sheet.chart is some(chart)
        and is_beyond_a_range(entry.report, chart) {
      db.counted_anyway.has((id, entry.wearer_id))
    }
  }

  // No wearer is there twice, and none is missing.
  claim result.all_distinct(entry => entry.wearer_id)
  claim every wearer_id: Text {
    if db.fitting(id, wearer_id) is not none { result.any(entry => entry.wearer_id == wearer_id) }
  }

  access.fittings_of(db, cutter, id).map(((wearer_id, fitting)) => Entry {
    wearer_id,
    report: fitting.report,
    inclusion: db.inclusion((id, wearer_id), fitting.report, sheet),
  })
}

// The reports that a revision's results rest on.
fn counted_reports(entries: [Entry]) -> List<Report> {
  claim result == entries.filter(it => it.inclusion.is_counted).map(it => it.report)

  entries.filter(it => it.inclusion.is_counted).map(it => it.report)
}

export query of_revision(cutter: Staff, db: State, id: Text) -> Results {
  claim succeeds == (db.revisions.row(id) is some(saved) and db.trials.has(saved.trial_id))
  claim if succeeds {
    db.revisions.row(id) is some(saved)
      and result.revision.id == id
      and adds_up(result, saved.sheet, counted_reports(entries_of(cutter, db, id, saved.sheet)))
  }

  // Each fitting that the chart alone leaves out is in one of the two numbers, and no other is.
  claim if succeeds and db.revisions.row(id) is some(saved) {
    all = access.fittings_of(db, cutter, id)
    result.in_wrong_size == all.count(((wearer_id, it)) => {
      is_left_out_by_chart(db, (id, wearer_id), it.report, saved.sheet)
        and has_a_size(it.report, saved.sheet)
    })
      and result.with_no_size == all.count(((wearer_id, it)) => {
        is_left_out_by_chart(db, (id, wearer_id), it.report, saved.sheet)
          and not has_a_size(it.report, saved.sheet)
      })
  }

  revision = access.revision(db, cutter, id)
  add_up(cutter, db, id, revision, entries_of(cutter, db, id, revision.sheet))
}

fn add_up(cutter: Staff, db: State, id: Str, revision: Revision, entries: [Entry]) -> Results {
  (sheet, reports) = (revision.sheet, counted_reports(entries))
  Results {
    trial_name: access.trial(db, cutter, revision.trial_id).details.name,
    revision: ShownRevision(id, revision),
    is_worn: db.fitting_count(id) > 0,
    in_wrong_size: entries.count(it => it.inclusion == :wrong_size),
    with_no_size: entries.count(it => it.inclusion == :no_size),
    sizes: sheet.sizes.map(name => SizeCount {
      name,
      wearers: reports.count(it => it.size == name),
    }),
    areas: judge_areas(sheet, reports),
  }
}

fn judge_areas(sheet: Sheet, reports: [Report]) -> List<AreaResult> {
  claim result.size == sheet.areas.size
  claim every i, area in result { is_result_of(area, sheet, i, reports) }

  var areas = List<AreaResult>()
  for position, area in sheet.areas {
    invariant areas.size == position
    invariant every i, done in areas { is_result_of(done, sheet, i, reports) }

    said = sheet.sizes.map(size => tally.ratings_in(reports, size, position))
    prove identical(said, sheet.sizes.map(size => tally.said_in(reports, size, position)))
    areas.push(AreaResult { area, tallies: tally.tallies_of(said), verdict: verdict.judge(said) })
  }

  areas
}

pub data MovementResult { key movement: Movement, tallies: List<Tally> }

pub data NotedRating { key wearer_id: Text, wearer: Text, size: Text, rating: Rating }

// `is_counted` is false for a wearer who is left out by the chart.
pub data PlottedWearer {
  key wearer_id: Text,
  wearer: Text,
  size: Text,
  measurements: List<Measured>,
  fit: Fit,
  is_counted: Bool,
}

// `whole` comes in the same reply so that all of a screen's charts are of the same fittings.
pub data AreaDetail {
  whole: Results,
  movements: List<MovementResult>,
  notes: List<NotedRating>,
  plotted: List<PlottedWearer>,
}

// Breaks down the area at this position on the sheet. The lists are empty if there's no such area.
export query of_area(cutter: Staff, db: State, id: Text, position: Int) -> AreaDetail {
  claim succeeds == (db.revisions.row(id) is some(saved) and db.trials.has(saved.trial_id))
  claim if succeeds and db.revisions.row(id) is some(saved) {
    reports = counted_reports(entries_of(cutter, db, id, saved.sheet))
    adds_up(result.whole, saved.sheet, reports)
      and if 0 <= position < saved.sheet.areas.size {
        splits_up(result.movements, saved.sheet, position, reports)
      }
  }

  revision = access.revision(db, cutter, id)
  sheet = revision.sheet
  entries = entries_of(cutter, db, id, sheet)
  whole = add_up(cutter, db, id, revision, entries)
  if not (0 <= position < sheet.areas.size) {
    return AreaDetail { whole, movements: [], notes: [], plotted: [] }
  }

  reports = counted_reports(entries)
  movements = Movement.all.map(movement => MovementResult {
    movement,
    tallies: sheet.sizes.map(size => tally.during(movement, reports, size, position)),
  })

  AreaDetail {
    whole,
    movements,
    notes: noted_ratings(db, entries, position),
    plotted: if sheet.chart is none { [] } else { plotted_wearers(db, entries, position) },
  }
}

fn noted_ratings(db: State, entries: [Entry], position: Size) -> List<NotedRating> {
  entries
    .filter(it => it.inclusion.is_counted and not it.report.ratings[position].note.is_blank())
    .map(it => NotedRating {
      wearer_id: it.wearer_id,
      wearer: account.name_of(db, it.wearer_id),
      size: it.report.size,
      rating: it.report.ratings[position],
    })
}

fn plotted_wearers(db: State, entries: [Entry], position: Size) -> List<PlottedWearer> {
  entries.filter(it => it.inclusion != :set_aside).map(it => PlottedWearer {
    wearer_id: it.wearer_id,
    wearer: account.name_of(db, it.wearer_id),
    size: it.report.size,
    measurements: it.report.measurements,
    fit: it.report.ratings[position].overall(),
    is_counted: it.inclusion.is_counted,
  })
}

// The results of each of a trial's revisions, oldest first.
export query of_trial(cutter: Staff, db: State, id: Text) -> List<Results> {
  access.revisions_of(db, User.of_staff(cutter), id).map(((key, _)) => of_revision(cutter, db, key))
}

// ## The rules
// These are for the claims above. They don't ask a fitting's Inclusion, so that a slip in working
// that out can't change them.

spec fn is_to_count(db: State, key: (Text, Text), report: Report, sheet: Sheet) -> Bool {
  not db.set_aside.has(key)
    and (inclusion.is_suited(report, sheet, report.size) or db.counted_anyway.has(key))
}

// For some measurement, nothing that the wearer gave lies in a range of the size that they wore.
spec fn is_beyond_a_range(report: Report, chart: SizeChart) -> Bool {
  any asked in chart.measurements {
    every range in asked.ranges {
      every taken in report.measurements {
        if range.size == report.size and taken.name == asked.name {
          taken.length < range.low or taken.length > range.high
        }
      }
    }
  }
}

spec fn is_left_out_by_chart(db: State, key: (Text, Text), report: Report, sheet: Sheet) -> Bool {
  not db.set_aside.has(key) and not is_to_count(db, key, report, sheet)
}

spec fn has_a_size(report: Report, sheet: Sheet) -> Bool {
  any size in sheet.sizes { inclusion.is_suited(report, sheet, size) }
}

// The results list the sheet's sizes and areas in its order, each with the right counts.
spec fn adds_up(shown: Results, sheet: Sheet, reports: [Report]) -> Bool {
  shown.sizes.size == sheet.sizes.size
    and shown.areas.size == sheet.areas.size
    and (every i, size in shown.sizes {
      size.name == sheet.sizes[i] and size.wearers == reports.count(it => it.size == size.name)
    })
    and every i, area in shown.areas { is_result_of(area, sheet, i, reports) }
}

spec fn is_result_of(shown: AreaResult, sheet: Sheet, position: Int, reports: [Report]) -> Bool {
  said = sheet.sizes.map(size => tally.said_in(reports, size, position))
  sheet.areas.get(position) == shown.area
    and shown.verdict == verdict.judge(said)
    and shown.tallies == tally.tallies_of(said)
    and shown.tallies.size == sheet.sizes.size
    and every i, counted in shown.tallies {
      tally.is_tally_of(counted, reports, sheet.sizes[i], position)
    }
}

// Each movement has a bar for each size, with the right counts.
spec fn splits_up(shown: [MovementResult], sheet: Sheet, position: Int, reports: [Report]) -> Bool {
  shown.map(it => it.movement) == [Movement.standing, :reaching, :crawling]
    and every bars in shown {
      bars.tallies.size == sheet.sizes.size and every i, counted in bars.tallies {
        tally.is_tally_during(counted, bars.movement, reports, sheet.sizes[i], position)
      }
    }
}
