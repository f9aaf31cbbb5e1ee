import test_tabs { css, open_tab }
import server/scenarios { TestClient, anonymous, checkpoint, wait }
import ./account { mailed_code, signed_in }
import ./main { play }
import ./people
import ./reset
import ./roles { Role }

// Returns someone whom the admin has invited, and their account's id.
pub fn invited(name: Str, role: Role = :firefighter) -> (TestClient, Text) {
  (admin, since) = (signed_in("admin"), checkpoint())
  admin.send(Server.people.invite(name, "{name}@example.com", role))
  anonymous().send(Server.reset.set_password(mailed_code(name, since), "a-password"))
  (signed_in(name), id_of(admin, name))
}

pub fn id_of(staff: TestClient, name: Str) -> Text {
  everyone = staff.send(Server.people.list())
  copy (everyone.first_where(it => it.email == "{name}@example.com") else panic("not listed")).id
}

test "an admin invites someone as a cutter, demotes them, and disables them"
    with scenarios, test_tabs {
  play(() => {
    (office, since) = (signed_in("admin").open_tab("/account"), checkpoint())
    office.click("People")
    office.type("Their name", "ann")
    office.type("Their email", "ann@example.com")
    office.type("Their role", "cutter")
    office.click("Invite")
    anonymous().send(Server.reset.set_password(mailed_code("ann", since), "a-password"))

    ann = signed_in("ann")
    expect ann.send(Server.people.list()).size == 2
    office.click("Change ann@example.com")
    office.click("Make firefighter")
    expect ann.send(Server.people.list()) fails e and e.kind is :forbidden
    office.click("Change ann@example.com")
    office.click("Disable")
    expect ann.send(Server.people.list()) fails e and e.kind is :signed_out
  })
}

test "a cutter can't give a role, or change their equals or an admin" with scenarios {
  play(() => {
    ((ann, _), _) = (invited("ann", :cutter), invited("bo", :cutter))
    inviting = Server.people.invite("cy", "cy@example.com", :cutter)
    expect ann.send(inviting) fails e and e.kind is :forbidden
    for person in ann.send(Server.people.list()) {
      expect ann.send(Server.people.set_disabled(person.id, true)) fails e and e.kind is :forbidden
    }
  })
}

test "an admin can disable another, even the first, but not themselves" with scenarios {
  play(() => {
    ((ann, ann_id), first) = (invited("ann", :admin), signed_in("admin"))
    ann.send(Server.people.set_disabled(id_of(ann, "admin"), true))
    expect first.send(Server.people.list()) fails e and e.kind is :signed_out
    expect ann.send(Server.people.set_disabled(ann_id, true)) fails e and e.kind is :forbidden
  })
}

test "an invitation to be a cutter stops working after a week" with scenarios {
  play(() => {
    since = checkpoint()
    signed_in("admin").send(Server.people.invite("ann", "ann@example.com", :cutter))
    code = mailed_code("ann", since)
    scenarios.kill()
    scenarios.wait(169h)
    scenarios.start([])
    expect anonymous().send(Server.reset.set_password(code, "a-password")) fails e
      and e.message.contains("expired")
  })
}

test "searching the people finds the words in their badges too" with scenarios, test_tabs {
  play(() => {
    (admin, (_, ann_id)) = (signed_in("admin"), invited("ann", :cutter))
    admin.send(Server.people.set_disabled(ann_id, true))
    admin.send(Server.people.invite("bo", "bo@example.com", :firefighter))
    tab = admin.open_tab("/people")
    for (search, name) in [
      ("pattern", "ann"), ("DISABLED", "ann"), ("invited", "bo"), ("bo@", "bo"),
    ] {
      tab.type(css("input[type=search]"), search)
      wait(1s)
      expect tab.texts(css("tbody tr > :first-child")) == [name]
    }
  })
}
