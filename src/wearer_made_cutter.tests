// A wearer who is made a cutter keeps their trials and fittings, but joins no others.
import test_tabs { BrowserTab, css }
import server/scenarios { TestClient }
import /site/src/tab_helpers { click_all }
import ./account { signed_in }
import ./helpers { first_save, open_trial, report, saved_report, wearer_on }
import ./main { play }
import ./people { id_of, invited }
import ./roles { Role }
import ./wearing

with scenarios, test_tabs

fn give_role(admin: TestClient, name: Str, role: Role) {
  admin.send(Server.people.set_role(id_of(admin, name), role))
}

fn in_nav(words: Str) -> Text { css(".shell > header nav a", text: words) }

fn send_all_right(tab: BrowserTab, size: Str) {
  click_all(tab, [size, "Next"])
  for _ in 0..3 { click_all(tab, ["Everything else feels right", "Next"]) }
  tab.click("Send my fitting")
}

test "a wearer who is made a cutter corrects, starts and withdraws fittings from her home screen" {
  play(() => {
    admin = signed_in("admin")
    trial = open_trial(admin)
    ann = wearer_on(trial, "ann")
    _ = ann.send(first_save(trial.revision_id, report("M")))
    give_role(admin, "ann", :cutter)
    second = helpers.open_next_revision(admin, trial)

    tab = ann.open_tab("/")
    click_all(tab, ["My fittings", "See my fitting of revision 1", "Change my answers"])
    click_all(tab, ["L", "Send", "Send my fitting"])
    expect saved_report(ann, trial.revision_id) == report("L")
    click_all(tab, [in_nav("My fittings"), "Start a fitting of revision 2"])
    send_all_right(tab, "S")
    click_all(tab, [in_nav("My fittings"), "See my fitting of revision 1"])
    click_all(tab, ["Withdraw", "Withdraw it"])
    expect saved_report(ann, trial.revision_id) is none and saved_report(ann, second) == report("S")

    click_all(tab, ["Trials", "Turnout coat", css("a[href='/revisions/{second}']")])
    expect tab.has_text(css("main header"), "1 wearer counted.")
  })
}

test "a new cutter's own trial's hang tag leads to her fittings, and another's refuses her" {
  play(() => {
    admin = signed_in("admin")
    (own, other) = (open_trial(admin), open_trial(admin, "Wildland jacket"))
    ann = wearer_on(own, "ann")
    give_role(admin, "ann", :cutter)

    tab = ann.open_tab("/join/{own.code}")
    expect tab.texts(css("h1, article h2")) == ["My fittings", "Turnout coat"]
    tab.visit("/join/{other.code}")
    tab.click("Join the trial")
    expect tab.has_text(css("form"), "only firefighters join trials.")
    expect ann.send(Server.wearing.my_trials()).map(it => it.id) == [own.id]
  })
}

test "a cutter who never joined a trial has no My fittings" {
  play(() => {
    _ = wearer_on(open_trial(signed_in("admin")), "ann")
    tab = invited("cat", :cutter).0.open_tab("/")
    expect tab.texts(css(".shell > header nav a")) == ["Trials", "People", "Account"]
    expect not tab.screen().contains("My fittings")
    tab.visit("/fittings")
    expect tab.texts(css("h1")) == ["Trials"]
  })
}

test "whatever a wearer's role has become, each way to their fittings leads there" {
  set_time_limit(3m)
  role = each(Role.firefighter, :cutter, :admin)
  play(() => {
    admin = signed_in("admin")
    (trial, _) = (open_trial(admin), open_trial(admin, "Someone else's trial"))
    ann = wearer_on(trial, "ann")
    _ = ann.send(first_save(trial.revision_id, report("M")))
    give_role(admin, "ann", role)

    // Each way starts where the last one has ended.
    (see, back) = ("See my fitting of revision 1", css(".back-link"))
    ways: List<List<Text>> = [
      [in_nav("My fittings")],
      ["Account", in_nav("My fittings")],
      [see, back],
      [see, "Change my answers", back],
      [see, "Withdraw", "Withdraw it"],
      ["Start a fitting of revision 1", back],
    ]
    tab = ann.open_tab("/")
    for way in ways {
      click_all(tab, way)
      expect tab.texts(css("h1, article h2")) == ["My fittings", "Turnout coat"]
      expect tab.texts(css(".shell > header [aria-current]")) == ["My fittings"]
      expect tab.is_visible("Join the trial") == (role == :firefighter)
    }

    tab.visit("/join/{trial.code.lower_ascii()}")
    if role == :firefighter { tab.click("Join the trial") }
    expect tab.texts(css("h1, article h2")) == ["My fittings", "Turnout coat"]
  })
}

test "a cutter who is made a firefighter again has her home screen back, and can join trials" {
  play(() => {
    admin = signed_in("admin")
    (own, other) = (open_trial(admin), open_trial(admin, "Wildland jacket"))
    helpers.wear(own, "ann", report("M"))
    for role in [Role.cutter, :firefighter] { give_role(admin, "ann", role) }

    tab = signed_in("ann").open_tab("/")
    expect tab.texts(css(".shell > header nav a")) == ["My fittings", "Account"]
    expect tab.is_visible("You wore size M.") and tab.is_visible("Trial code")
    tab.visit("/revisions/{own.revision_id}")
    expect tab.is_visible("You don't have permission to do that.")
    tab.visit("/join/{other.code}")
    tab.click("Join the trial")
    expect tab.texts(css("article h2")) == ["Wildland jacket", "Turnout coat"]
  })
}

// The header's links, with a star after the one for the screen that's open.
fn links(tab: BrowserTab) -> Text {
  current = tab.texts(css(".shell > header [aria-current]"))
  tab.texts(css(".shell > header nav a"))
    .map(label => if current.has(label) { "{label}*" } else { copy label })
    .join(", ")
}

test "each kind of user has their own links, and the one for the open screen is marked" {
  play(() => {
    admin = signed_in("admin")
    trial = open_trial(admin)
    (ann, bo) = (wearer_on(trial, "ann"), wearer_on(trial, "bo"))
    give_role(admin, "bo", :cutter)
    (form, results) = ("/fittings/{trial.revision_id}/edit", "/revisions/{trial.revision_id}")
    for (user, address, expected) in [
      (copy ann, "/", "My fittings*, Account"),
      (copy ann, "/fittings", "My fittings*, Account"),
      (copy ann, copy form, "My fittings*, Account"),
      (copy ann, "/join/{trial.code}", "My fittings*, Account"),
      (copy ann, "/account", "My fittings, Account*"),
      (copy ann, "/people", "My fittings, Account"),
      (copy admin, "/", "Trials*, People, Account"),
      (copy admin, copy results, "Trials*, People, Account"),
      (copy admin, "/people", "Trials, People*, Account"),
      (copy bo, "/", "Trials*, My fittings, People, Account"),
      (copy bo, "{results}/fittings", "Trials*, My fittings, People, Account"),
      (copy bo, copy form, "Trials, My fittings*, People, Account"),
      (copy bo, "/account", "Trials, My fittings, People, Account*"),
    ] {
      tab = user.open_tab(address)
      expect (address, links(tab)) == (address, expected)
      tab.close()
    }
  })
}
