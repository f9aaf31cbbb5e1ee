// The first screen: the trials for a cutter, and their own fittings for a firefighter.
import ../../src/account
import ../../src/trials
import ./layout { Shell }
import ./trial_list { TrialList }

view HomeScreen() at "/" in Shell {
  live is_cutter = await Server.account.is_cutter()
  live trials_run = await Server.trials.list()

  if @is_cutter { <TrialList listed={@trials_run}/> } else { <h1>"My fittings"</h1> }
}
