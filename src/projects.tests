import test_tabs { css }
import server/scenarios { TestClient, becomes_true }
import ./account { signed_in }
import ./main { play }
import ./people { invited }

with scenarios

pub fn add_to_project(staff: TestClient, project: Str, newcomer: TestClient) {
  staff.send(Server.projects.add_member(project, newcomer.send(Server.account.me()).id))
}

test "staff create a project, rename it, add a client and remove them" with test_tabs {
  play(() => {
    ((maya, _), (kenji, _)) = (invited("Maya", :staff), invited("Kenji"))
    (office, client) = (maya.open_tab("/projects"), kenji.open_tab("/projects"))
    office.click("New project")
    office.type("Project name", "Webiste")
    office.click("Create project")
    office.click("Rename")
    office.type("Project name", "Website")
    office.click("Save")
    expect client.has_text(css(".empty"), "You aren't in a project yet.")

    office.type("Add a member", "ken")
    office.press("enter")
    expect office.texts(css(".members .name")) == ["Maya", "Kenji"]
    expect becomes_true(5s, () => client.texts(css(".project-cards h2")) == ["Website"])
    expect client.is_visible("2 members")

    office.click("Remove Kenji")
    office.click("Remove")
    expect office.texts(css(".members .name")) == ["Maya"]
    expect becomes_true(5s, () => client.count(css(".project-cards li")) == 0)
  })
}

test "staff can join any project" with test_tabs {
  play(() => {
    project = signed_in("admin").send(Server.projects.create("Website"))
    tab = invited("Maya", :staff).0.open_tab("/projects/{project}")
    tab.click("Join this project")
    expect tab.texts(css(".members .name")) == ["Admin", "Maya"]
    expect tab.texts(css(".project-link")) == ["Website"]
  })
}

test "a client can't manage a project, or see one that they aren't in" {
  play(() => {
    (admin, (kenji, kenji_id)) = (signed_in("admin"), invited("Kenji"))
    project = admin.send(Server.projects.create("Website"))
    expect kenji.send(Server.projects.one(project)) fails e and e.kind is :not_found
    expect kenji.send(Server.projects.add_member(project, kenji_id)) fails e
      and e.kind is :forbidden
    expect kenji.send(Server.projects.create("Mine")) fails e and e.kind is :forbidden
  })
}

test "nobody is a member twice, or after their invitation is withdrawn" {
  play(() => {
    admin = signed_in("admin")
    project = admin.send(Server.projects.create("Website"))
    admin.send(Server.people.invite("Ingrid", "ingrid@example.com", :client))
    ingrid = admin.send(Server.people.list()).first_where(it => it.status is :invited) else never
    for _ in 0..2 { admin.send(Server.projects.add_member(project, ingrid.id)) }
    expect admin.send(Server.projects.one(project)).members.size == 2

    admin.send(Server.people.withdraw(ingrid.id))
    expect admin.send(Server.projects.one(project)).members.size == 1
    expect admin.send(Server.projects.add_member(project, ingrid.id)) fails e
      and e.message == "That person no longer has an account."
  })
}
