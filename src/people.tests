import test_tabs { css, open_tab }
import server/scenarios { TestClient, anonymous, checkpoint }
import ./account { address_of, mailed_code, signed_in }
import ./classroom { running_class }
import ./main { play }
import ./people
import ./reset
import ./roles { Role }

// Returns someone whom the admin has invited, and their account's id.
pub fn invited(name: Str, role: Role = :student) -> (TestClient, Text) {
  (admin, since) = (signed_in("admin"), checkpoint())
  admin.send(Server.people.invite(name, address_of(name), role))
  anonymous().send(Server.reset.set_password(mailed_code(name, since), "a-password"))
  (signed_in(name), id_of(admin, name))
}

fn id_of(staff: TestClient, name: Str) -> Text {
  everyone = staff.send(Server.people.list())
  copy (everyone.first_where(it => it.email == address_of(name)) else panic("not listed")).id
}

test "an admin invites an instructor, demotes them, and disables them" with scenarios, test_tabs {
  play(() => {
    (office, since) = (signed_in("admin").open_tab("/account"), checkpoint())
    office.click("People")
    office.type("Their name", "ann")
    office.type("Their email", "ann@example.com")
    office.type("Their role", "instructor")
    office.click("Invite")
    anonymous().send(Server.reset.set_password(mailed_code("ann", since), "a-password"))

    ann = signed_in("ann")
    expect ann.send(Server.people.list()).size == 2
    office.click("Make ann@example.com student")
    expect ann.send(Server.people.list()) fails e and e.kind is :forbidden
    office.click("Disable ann@example.com")
    expect ann.send(Server.people.list()) fails e and e.kind is :signed_out
  })
}

test "instructors can't give a role, or change their equals or an admin" with scenarios {
  play(() => {
    ((ann, _), _) = (invited("ann", :instructor), invited("bo", :instructor))
    inviting = Server.people.invite("cy", "cy@example.com", :instructor)
    expect ann.send(inviting) fails e and e.kind is :forbidden
    for person in ann.send(Server.people.list()) {
      expect ann.send(Server.people.set_disabled(person.id, true)) fails e and e.kind is :forbidden
    }
  })
}

test "an admin can disable another, even the first, but not themselves" with scenarios {
  play(() => {
    ((ann, ann_id), first) = (invited("ann", :admin), signed_in("admin"))
    ann.send(Server.people.set_disabled(id_of(ann, "admin"), true))
    expect first.send(Server.people.list()) fails e and e.kind is :signed_out
    expect ann.send(Server.people.set_disabled(ann_id, true)) fails e and e.kind is :forbidden
  })
}

test "only an admin can disable a student, or enable one" with scenarios {
  play(() => {
    (class, (ivo, _), admin) = (running_class(), invited("Ivo", :instructor), signed_in("admin"))
    (bo_id, cy_id) = (class.id_of("Bo"), class.id_of("Cy"))
    for instructor in [copy ivo, copy class.ines] {
      expect instructor.send(Server.people.set_disabled(cy_id, true)) fails e
        and e.kind is :forbidden
    }

    class.send_distance("Cy", 65)
    expect class.assignment("Cy").first == 65

    admin.send(Server.people.set_disabled(bo_id, true))
    expect class.ines.send(Server.people.set_disabled(bo_id, false)) fails e
      and e.kind is :forbidden
    expect anonymous().send(Server.account.sign_in(address_of("Bo"), "a-password")) fails _
    admin.send(Server.people.set_disabled(bo_id, false))
    expect signed_in("Bo").send(Server.account.my_name()) == "Bo"
  })
}

// Otherwise they could invite that address afresh, which would give it an account that works.
test "an instructor can't withdraw an invitation that an admin has disabled" with scenarios {
  play(() => {
    ((ivo, _), admin) = (invited("Ivo", :instructor), signed_in("admin"))
    ivo.send(Server.people.invite("Di", address_of("Di"), :student))
    di_id = id_of(admin, "Di")
    admin.send(Server.people.set_disabled(di_id, true))
    expect ivo.send(Server.people.withdraw(di_id)) fails e and e.kind is :forbidden
    expect ivo.send(Server.people.invite("Di", address_of("Di"), :student)) fails e
      and e.code == "taken"
    admin.send(Server.people.withdraw(di_id))
  })
}

test "an instructor's list of people only offers to invite, and to withdraw that"
    with scenarios, test_tabs {
  play(() => {
    ((ivo, _), (_, bo_id), admin) = (invited("Ivo", :instructor), invited("Bo"), signed_in("admin"))
    _ = invited("Cy")
    admin.send(Server.people.invite("Ed", address_of("Ed"), :student))
    for id in [bo_id, id_of(admin, "Ed")] { admin.send(Server.people.set_disabled(id, true)) }

    tab = ivo.open_tab("/people")
    listed = tab.texts(css(".list li"))
    expect listed == [
      "Admin (admin@example.com) admin",
      "Ivo (ivo@example.com) instructor",
      "Bo (bo@example.com) student, disabled",
      "Cy (cy@example.com) student",
      "Ed (ed@example.com) student, invited, disabled",
    ]

    tab.type("Their name", "Di")
    tab.type("Their email", "di@example.com")
    tab.click("Invite")
    expect tab.texts(css(".list li")) == listed + ["Di (di@example.com) student, invited Delete"]
    tab.click("Delete di@example.com")
    expect tab.texts(css(".list li")) == listed

    office = admin.open_tab("/people")
    office.click("Enable bo@example.com")
    expect office.is_visible("Disable bo@example.com")
      and office.is_visible("Delete ed@example.com")
  })
}
