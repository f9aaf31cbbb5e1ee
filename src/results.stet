// What a revision's fittings add up to. Only cutters see this.
import server/backend { Staff, User }
import ../share/jacket { Area }
import ../share/tally { Tally }
import ../share/verdict { Verdict }
import ./access
import ./revisions { ShownRevision }
import ./state { State }

// `tallies` has one for each of the revision's sizes, in their order.
pub data AreaResult { area: Area, tallies: List<Tally>, verdict: Verdict }

pub data SizeCount { key name: Text, wearers: Int }

pub data Results {
  trial_name: Text,
  revision: ShownRevision,
  is_worn: Bool,  // This counts fittings that are set aside too.
  sizes: List<SizeCount>,
  areas: List<AreaResult>,
}

export query of_revision(cutter: Staff, db: State, id: Text) -> Results {
  revision = access.revision(db, cutter, id)
  sheet = revision.sheet
  reports = access.fittings_of(db, cutter, id)
    .filter(((wearer_id, _)) => not db.set_aside.has((id, wearer_id)))
    .map(((_, fitting)) => fitting.report)

  var areas = List<AreaResult>()
  for position, area in sheet.areas {
    tallies = sheet.sizes.map(size => tally.of_size(reports, size, position))
    areas.push(AreaResult { area, verdict: verdict.judge(tallies), tallies })
  }

  Results {
    trial_name: access.trial(db, cutter, revision.trial_id).details.name,
    revision: ShownRevision(id, revision),
    is_worn: db.fitting_count(id) > 0,
    sizes: sheet.sizes.map(name => SizeCount {
      name,
      wearers: reports.count(it => it.size == name),
    }),
    areas,
  }
}

// The results of each of a trial's revisions, oldest first.
export query of_trial(cutter: Staff, db: State, id: Text) -> List<Results> {
  access.revisions_of(db, User.of_staff(cutter), id).map(((key, _)) => of_revision(cutter, db, key))
}
