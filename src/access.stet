// Who may see what. Queries and mutations get their rows from these functions, and don't test the
// user themselves. `Staff` is a caller who is a pattern cutter or an admin.
import server/backend { User }
import ./roles { Role }
import ./state { State, Trial }

// The trials that this user runs, newest first. That's all of them for a cutter, and otherwise
// none.
pub fn trials_run_by(db: State, user: User) -> List<(Text, Trial)> {
  if user.role < Role.cutter.rank() { return [] }
  db.trials.all().reversed().to_list()
}
