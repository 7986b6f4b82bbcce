import test_tabs { css }
import server/scenarios
import ./main { play }
import ./people { invited }

with scenarios

test "staff create a project, which only its members have in their list" with test_tabs {
  play(() => {
    ((maya, _), (kenji, _)) = (invited("Maya", :staff), invited("Kenji"))
    tab = maya.open_tab("/")
    tab.type("Project name", "Website")
    tab.click("Create project")
    expect tab.texts(css("li")) == ["Website"]
    expect kenji.send(Server.projects.mine()).is_empty()
    expect kenji.send(Server.projects.create("Mine")) fails e and e.kind is :forbidden
  })
}
