// The first screen, and the one for a wearer's fittings. user_kind.stet says who gets which. They
// can't be one view, since a view has one address, and only a screen can wait for its queries.
import router
import ../../src/account
import ../../src/trials
import ../../src/wearing
import ./layout { Shell }
import ./my_fittings { MyFittings }
import ./trial_list { TrialList }
import ./user_kind

view HomeScreen() at "/" in Shell {
  live is_cutter = await Server.account.is_cutter()
  live joined = await Server.wearing.my_trials()
  live trials_run = await Server.trials.list()
  live kind = user_kind.of(@is_cutter, not @joined.is_empty())

  if @kind.runs_trials {
    <TrialList listed={@trials_run}/>
  } else {
    <MyFittings joined={@joined} may_join={@kind.may_join}/>
  }
}

view MyFittingsScreen() at "/fittings" in Shell {
  live is_cutter = await Server.account.is_cutter()
  live joined = await Server.wearing.my_trials()
  live kind = user_kind.of(@is_cutter, not @joined.is_empty())

  task go_home {
    run while not @kind.has_fittings

    router.replace("/")
  }

  <MyFittings joined={@joined} may_join={@kind.may_join}/>
}
