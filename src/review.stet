// The fittings behind a revision's results, which a cutter reads and may set aside.
import calls { Seen }
import server/backend { Staff }
import ../share/fit { Reason, Report }
import ./access
import ./account
import ./state { State }

pub data ListedFitting {
  key wearer_id: Text,
  wearer: Text,
  report: Report,
  saved_at: Moment,
  set_aside: Reason?,
}

export query list(cutter: Staff, db: State, revision_id: Text) -> List<ListedFitting> {
  access.fittings_of(db, cutter, revision_id).map(((wearer_id, fitting)) => ListedFitting {
    wearer_id,
    wearer: account.name_of(db, wearer_id),
    report: fitting.report,
    saved_at: fitting.saved_at,
    set_aside: db.set_aside.get((revision_id, wearer_id)),
  })
}

// Leaves a fitting out of the results, as when its wearer was handed the wrong size.
export mutation set_aside(
  cutter: Staff,
  edit db: State,
  revision_id: Text,
  seen: Seen<ListedFitting>,
  reason: Reason,
) {
  check_seen(cutter, db, revision_id, seen)
  db.set_aside.put((revision_id, seen.value.wearer_id), reason)
}

export mutation count_again(
  cutter: Staff,
  edit db: State,
  revision_id: Text,
  seen: Seen<ListedFitting>,
) {
  check_seen(cutter, db, revision_id, seen)
  db.set_aside.remove((revision_id, seen.value.wearer_id))
}

fn check_seen(cutter: Staff, db: State, revision_id: Str, seen: Seen<ListedFitting>) {
  listed = list(cutter, db, revision_id)
  current = listed.first_where(it => it.wearer_id == seen.value.wearer_id)
    else fail calls.not_found("Its wearer has withdrawn that fitting.")
  seen.check_unchanged(current)
}
