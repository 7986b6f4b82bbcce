import calls { Edit, Seen }
import server/access_test { Customer }
import server/scenarios { anonymous }
import server/two_worlds
import ./account { signed_in }
import ./main { play }
import ./misled { misled_team, monday }
import ./people { invited }
import ./projects { add_to_project }
import ./team { Team, opening, saying }
import ./messages { SeenMessage }
import ./projects
import ./threads
import ./catch_up
import ./catch_up { Noted }
import ./drafting

// This fails if a user can see or change what's another's, or use what's only for staff. It finds
// each export by itself, so it also covers those that are added later.
test "each route keeps users apart" with scenarios {
  set_time_limit(5m)
  access_test.run(play, set_up_users, [
    :shared("/_calls/account/join"),
    :shared("/_calls/reset/*"),
  ])
}

// These play a scene twice, changing only a secret, and fail if any route then sends an outsider
// something different.
test "only staff can tell what a member's email address is" with scenarios {
  set_time_limit(5m)
  two_worlds.run(play, worlds => {
    (admin, team) = (signed_in("admin"), Team())
    _ = worlds.secretly_either(
      owner: admin,
      outsiders: [team.kenji, anonymous()],
      () => admin.post_call(Server.people.invite("Ann", "ann@example.com", :client)),
      () => admin.post_call(Server.people.invite("Ann", "amy@example.com", :client)),
    )
  })
}

test "nobody outside a project can tell that a message was written in it" with scenarios {
  set_time_limit(5m)
  two_worlds.run(play, worlds => {
    (team, (mal, _)) = (Team(), invited("Mal"))
    _ = worlds.secretly(
      owner: team.kenji,
      outsiders: [mal, anonymous()],
      () => team.kenji.post_call(Server.messages.post(team.thread, none, saying("Budget cut"))),
    )
  })
}

test "a client can't tell that another project exists" with scenarios {
  set_time_limit(5m)
  two_worlds.run(play, worlds => {
    team = Team()
    _ = worlds.secretly(
      owner: team.maya,
      outsiders: [team.kenji, anonymous()],
      () => team.maya.post_call(Server.projects.create("Merger")),
    )
  })
}

test "a client can't tell how far anyone else has read" with scenarios {
  set_time_limit(5m)
  two_worlds.run(play, worlds => {
    team = Team()
    _ = worlds.secretly(
      owner: team.tom,
      outsiders: [team.kenji],
      () => team.tom.post_call(Server.catch_up.finish(team.thread, Seen.of(1))),
    )
  })
}

test "a client can't tell whether their own question has been seen" with scenarios {
  set_time_limit(5m)
  two_worlds.run(play, worlds => {
    team = Team()
    for id in [copy team.tom_id, copy team.maya_id] { team.post(team.kenji, "When?", to: id) }
    _ = worlds.secretly(
      owner: team.tom,
      outsiders: [team.kenji],
      () => team.tom.post_call(Server.catch_up.finish(team.thread, Seen.of(3))),
    )
  })
}

test "nobody who joins later can tell what was edited out of a message" with scenarios {
  set_time_limit(5m)
  two_worlds.run(play, worlds => {
    (team, (sam, sam_id)) = (Team(), invited("Sam", :staff))
    first = Edit.of(saying("Hello"), saying("Our cost is 4,000"))
    second = Edit.of(saying("Hello"), saying("Our cost is 5,000"))
    _ = worlds.secretly_either(
      owner: team.kenji,
      outsiders: [copy sam],
      () => team.maya.post_call(Server.messages.reword(team.thread, 1, first)),
      () => team.maya.post_call(Server.messages.reword(team.thread, 1, second)),
    )

    team.catch_up(team.kenji)
    team.reword(team.maya, 1, "Quote 9,000")
    team.add(sam_id)
    _ = sam.send(Server.catch_up.finish(team.thread, Seen.of(2)))
    _ = sam.send(Server.drafting.begin(team.thread, 1, 1, 2))
  })
}

test "a client can't tell what anyone else caught up by, or is owed" with scenarios {
  set_time_limit(5m)
  two_worlds.run(play, worlds => {
    (team, ingrid, _) = misled_team()
    hers = team.screen(ingrid)
    _ = worlds.secretly(
      owner: ingrid,
      outsiders: [team.kenji],
      () => ingrid.post_call(Server.catch_up.finish(team.thread, Seen.of(2), hers.noted)),
    )

    team.revise_first_summary(team.tom, monday, is_wrong: true)
  })
}

// The summary is corrected, withdrawn or made stale while Kenji and Tom are away.
test "nobody who joins later can tell what an earlier summary said" with scenarios {
  set_time_limit(5m)
  fate = each("corrected", "withdrawn", "stale")
  two_worlds.run(play, worlds => {
    team = Team("We looked at both dates, and the launch is on Monday.")
    draft = team.maya.send(Server.drafting.begin(team.thread, 1, 1, 1))
    _ = worlds.secretly_either(
      owner: team.maya,
      outsiders: [team.kenji, team.tom],
      () => team.maya.post_call(
        Server.drafting.publish(team.thread, draft, Seen.of(1), none, "On Friday")
      ),
      () => team.maya.post_call(
        Server.drafting.publish(team.thread, draft, Seen.of(1), none, "On Sunday")
      ),
    )

    noted = Noted { summary_ids: [copy draft] }
    for reader in [copy team.kenji, copy team.tom] {
      _ = reader.send(Server.catch_up.finish(team.thread, Seen.of(1), noted))
    }

    revision = team.tom.send(Server.drafting.revise(team.thread, draft))
    for id in [copy team.kenji_id, copy team.tom_id] { team.remove(id) }
    match fate {
      "corrected" => team.revise_first_summary(team.maya, "On Monday", is_wrong: true)
      "withdrawn" => team.withdraw_first_summary(team.maya, is_wrong: true)
      else => team.reword(team.maya, 1, "The launch is on Tuesday.")
    }

    for id in [copy team.kenji_id, copy team.tom_id] { team.add(id) }
    latest = Seen.of(team.summaries().first()?.id)
    team.tom.send(Server.drafting.accept_clash(team.thread, revision, latest))
  })
}

// List what a lower role may use after `except`, so that a route that's added later is refused too.
const only_for_admins = """
  /_calls/people/* except /_calls/people/list /_calls/people/invite /_calls/people/withdraw
  /_calls/people/set_disabled
  """

// This is called for each of two users, on one server. If the test can't make an export work, it
// prints a line to add here, and a release waits for that.
fn set_up_users(name: Str) -> Customer {
  (user, signed_out, admin) = (invited(name).0, invited("old-{name}").0, signed_in("admin"))
  expect signed_out.post("/_calls/sign_out", "").status() == 204
  ((clerk, _), (leaver, leaver_id)) =
    (invited("clerk-{name}", :staff), invited("left-{name}", :staff))
  project = clerk.send(Server.projects.create("{name}'s project"))
  for member in [copy user, copy leaver, copy admin] { add_to_project(clerk, project, member) }
  thread = user.send(Server.threads.start(project, opening("{name}'s thread", "Hello from {name}")))
  rewording = Edit.of(saying("Hello from {name}"), saying("Greetings from {name}", leaver_id))
  _ = user.send(Server.messages.reword(thread, 1, rewording))
  user_id = user.send(Server.account.me()).id
  admin.send(Server.messages.post(thread, none, saying("Is {name} there?", to: user_id)))
  question = SeenMessage { number: 2, version: 3 }
  user.send(Server.messages.mark_answered(thread, question))
  user.send(Server.messages.post(thread, question, saying("Yes, {name} is here")))
  Customer {
    people: [user],
    staff: [copy admin, copy clerk],  // They may see every user's data.
    staff_only: [
      "/_calls/coverage/*",
      "/_calls/drafting/*",
      "/_calls/summaries/*",
      "/_calls/people/*",
      "/_calls/projects/create",
      "/_calls/projects/rename",
      "/_calls/projects/add_member",
      "/_calls/projects/remove_member",
    ],
    refused: [(signed_out, "/_calls/account/me"), (clerk, only_for_admins)],
    leavers: [(leaver, admin.new_call(Server.people.set_disabled(leaver_id, true)))],
  }
}
