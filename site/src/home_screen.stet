// The first screen: the trials for a cutter, and their own fittings for a firefighter.
import ../../src/account
import ../../src/trials
import ../../src/wearing
import ./layout { Shell }
import ./my_fittings { MyFittings }
import ./trial_list { TrialList }

view HomeScreen() at "/" in Shell {
  live is_cutter = await Server.account.is_cutter()
  live trials_run = await Server.trials.list()
  live trials_joined = await Server.wearing.my_trials()

  if @is_cutter { <TrialList listed={@trials_run}/> } else { <MyFittings joined={@trials_joined}/> }
}
