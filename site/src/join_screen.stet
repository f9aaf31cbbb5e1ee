// Joining a trial by its code, which is typed in or comes in a link.
import router
import ../../src/account
import ../../src/wearing
import ./layout { Field, Shell }
import ./user_kind

view JoinScreen(code: Text) at "/join/{code}" in Shell {
  live is_cutter = await Server.account.is_cutter()
  live is_on_trial = await Server.wearing.is_on_trial(code)

  task go_to_fittings {
    run while user_kind.of(@is_cutter, @is_on_trial) == :cutter_on_trial

    router.replace("/fittings")
  }

  <title>"Join a trial"</title>
  <h1>"You've been asked to try a jacket"</h1>
  <CodeForm code={code}/>
}

pub view CodeForm(code: Str = "", is_primary: Bool = true) {
  <form
    class="card"
    on.submit={
      // allow(unchecked-edit): The code comes from the link, and replaces nothing.
      await Server.wearing.join(form)
      form.reset()
      router.replace("/fittings")
    }
  >
    <hgroup><h2>"Join a trial"</h2><p>"The code is on the jacket's hang tag."</p></hgroup>
    <Field
      label="Trial code"
      name="code"
      value={code}
      required
      autocomplete="off"
      autocapitalize="characters"
    />
    <button class.primary={is_primary}>"Join the trial"</button>
  </form>
}
