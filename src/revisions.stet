// How a pattern cutter drafts a revision, opens it for fittings and closes it.
import calls { Edit, Seen }
import server/backend { Staff, Tx, User }
import ../share/jacket { Sheet, Status }
import ./access
import ./state { Revision, State }

pub data ShownRevision { key id: Text, trial_id: Text, number: Int, sheet: Sheet, status: Status }

pub fn ShownRevision.new(id: Str, saved: Revision) -> ShownRevision {
  ShownRevision {
    id,
    trial_id: saved.trial_id,
    number: saved.number,
    sheet: saved.sheet,
    status: saved.status,
  }
}

export query one(cutter: Staff, db: State, id: Text) -> ShownRevision {
  ShownRevision(id, access.revision(db, cutter, id))
}

// Drafts the trial's next revision, with the sizes, areas and chart of its latest, and returns its
// id.
export mutation add(cutter: Staff, edit db: State, edit tx: Tx, trial_id: Text) -> Text {
  earlier = access.revisions_of(db, User.of_staff(cutter), trial_id)
  (_, latest) = earlier.last() else fail calls.not_found("That trial has been deleted.")
  add_draft(edit db, edit tx, trial_id, latest.number + 1, Sheet { ..latest.sheet, changes: "" })
}

pub fn add_draft(edit db: State, edit tx: Tx, trial_id: Str, number: Int, sheet: Sheet) -> Text {
  if db.revisions_in(trial_id).first_where(((_, it)) => it.status == :draft) is some((_, draft)) {
    fail calls.invalid("Revision {draft.number} is still a draft. Open or delete that first.")
  }

  id = tx.new_id()
  db.revisions.insert(id, Revision { trial_id, number, sheet })
  id
}

export mutation update(cutter: Staff, edit db: State, id: Text, change: Edit<Sheet>) -> Sheet {
  saved = access.revision(db, cutter, id)
  sheet = change.over(saved.sheet)
  if db.fitting_count(id) > 0
      and (sheet.sizes != saved.sheet.sizes or sheet.areas != saved.sheet.areas) {
    fail calls.invalid(
      "This revision has been worn, so its sizes and areas are fixed. Start a new revision to change them."
    )
  }

  if db.fitting_count(id) > 0 and sheet.chart != saved.sheet.chart {
    fail calls.invalid(
      "This revision has been worn, so a size chart can't be added, changed or removed. Start a new revision for that."
    )
  }

  db.revisions.put(id, Revision { ..saved, sheet })
  sheet
}

export mutation set_open(cutter: Staff, edit db: State, seen: Seen<ShownRevision>, is_open: Bool) {
  id = seen.value.id
  saved = access.revision(db, cutter, id)
  seen.check_unchanged(ShownRevision(id, saved))
  if saved.status == :draft and not is_open {
    fail calls.invalid("This revision is still a draft, so there's nothing to close.")
  }

  db.revisions.put(id, Revision { ..saved, status: if is_open { :open } else { :closed } })
}

export mutation delete(cutter: Staff, edit db: State, seen: Seen<ShownRevision>) {
  id = seen.value.id
  saved = access.revision(db, cutter, id)
  if saved.status != :draft {
    fail calls.invalid("This revision has been opened to firefighters, so it can't be deleted.")
  }

  if saved.number == 1 {
    fail calls.invalid("This is the only revision. Delete the trial instead.")
  }

  seen.check_unchanged(ShownRevision(id, saved))
  remove_draft(edit db, id)
}

pub fn remove_draft(edit db: State, id: Str) {
  if db.fitting_count(id) > 0 { panic("a draft has never been open, so nobody has worn it") }
  db.revisions.remove(id)
}
