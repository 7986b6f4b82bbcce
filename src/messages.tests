import tasks
import server/scenarios { anonymous, kill, start }
import ./main { play }
import ./people { invited }
import ./team { Team, saying }
import ./projects
import ./threads

with scenarios

test "staff and clients write messages, which are numbered in order" {
  play(() => {
    team = Team("Is Friday good?")
    team.post(team.kenji, "What time on Friday?", to: team.tom_id)
    [first, second] = team.tom.send(Server.messages.stretch(team.thread, 1, 9)) else never
    expect (first.number, first.author.name, first.is_from_staff) == (1, "Maya", true)
    expect (second.number, second.author.name, second.is_from_staff) == (2, "Kenji", false)
    expect (first.words, second.words) == (3, 4)
    expect first.asked is none and second.asked?.name == "Tom"
  })
}

test "a question is for another member, and a reply is to a message that exists" {
  play(() => {
    (team, (_, stranger_id)) = (Team(), invited("Mal"))
    expect team.post(team.tom, "Well?", to: stranger_id) fails e
      and e.message == "The person you're asking isn't a member of this project."
    expect team.post(team.tom, "Well?", to: team.tom_id) fails e
      and e.message == "You can't put a question to yourself."
    expect team.tom.send(Server.messages.post(team.thread, each(0, 2), saying("Yes"))) fails e
      and e.kind is :invalid
  })
}

test "a stranger, other staff and someone who was removed can neither read nor write" {
  play(() => {
    team = Team()
    team.maya.send(Server.projects.remove_member(team.project, team.kenji_id))
    for outsider in [invited("Mal").0, invited("Sam", :staff).0, copy team.kenji] {
      expect outsider.send(Server.threads.one(team.thread)) fails e and e.kind is :not_found
      expect outsider.send(Server.messages.stretch(team.thread, 1, 1)) fails e
        and e.kind is :not_found
      expect team.post(outsider, "Hi") fails e and e.kind is :not_found
      expect outsider.send(Server.threads.start(team.project, "Hi", saying("Hi"))) fails e
        and e.kind is :not_found
    }

    expect team.post(anonymous(), "Hi") fails e and e.kind is :signed_out
  })
}

test "when three people write at once, every message is kept" {
  play(() => {
    simulate(only: [], () => {
      team = Team()
      writers = [copy team.maya, copy team.tom, copy team.kenji]
      _ = tasks.map_index(3, i => team.post(writers[i], "From {i}"))
      expect team.texts().sorted() == ["From 0", "From 1", "From 2", "Hello"]
    })
  })
}

test "a message is saved once, even if it's sent again after the server is killed" {
  play(() => {
    team = Team()
    same_call = team.kenji.with_header("idempotency-key", "k1")
    team.post(same_call, "Thanks")
    kill()
    start([])
    team.post(same_call, "Thanks")
    expect team.texts() == ["Hello", "Thanks"]
  })
}
