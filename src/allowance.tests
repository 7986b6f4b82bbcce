import calls { CallError }
import tasks
import test_tabs { css }
import server/scenarios { kill, start, wait }
import ./main { play }
import ./team { Team, opening }
import ./threads

with scenarios

// Each message of the largest size costs 41,000, so Kenji has 39,000 left.
fn nearly_spent() -> Team {
  team = Team()
  for _ in 0..121 { team.post(team.kenji, "🙂".repeat(10_000)) }

  team
}

fn is_over(error: CallError) -> Bool {
  error.kind is :invalid and error.message.contains("one day")
}

test "a post, a new thread and an edit each count, up to the last byte" {
  set_time_limit(2m)
  play(() => {
    (team, way) = (nearly_spent(), each(0..3))
    last_text = "🙂".repeat(9_500)
    expect write(team, way, "{last_text}!") fails e and is_over(e)
    write(team, way, last_text)
    expect write(team, way, "!") fails e and is_over(e)
    team.post(team.tom, "Others can still write.")
  })
}

fn write(team: Team, way: Int, text: Str) {
  match way {
    0 => team.post(team.kenji, text)
    1 => {
      _ = team.kenji.send(Server.threads.start(team.project, opening("More", text)))
    }
    else => team.reword(team.kenji, 2, text)
  }
}

test "of three messages that are sent at once, only those that fit are saved" {
  set_time_limit(2m)
  play(() => {
    team = nearly_spent()
    stagger = 1ms * each(0..=5)
    were_saved = simulate(only: [], () => tasks.map_index(3, i => {
      wait(stagger * i)
      team.post(team.kenji, "🙂".repeat(4_000)) catch refusal {
        expect is_over(refusal)
        return false
      }

      true
    }))

    expect were_saved.sorted() == [false, true, true]
  })
}

test "the limit lasts through a restart, until midnight, and what was typed stays" with test_tabs {
  set_time_limit(2m)
  play(() => {
    team = nearly_spent()
    team.post(team.kenji, "🙂".repeat(9_500))
    quiet = team.maya.send(Server.threads.start(team.project, opening("Logo", "Here it is.")))
    kill()
    start([])
    wait(14h)
    tab = team.kenji.open_tab("/threads/{quiet}/all")
    tab.type("Your message", "Thanks")
    tab.click("Send")
    expect tab.has_text(css(".composer"), "Try again after midnight UTC.")
    wait(1h)
    tab.click("Send")
    expect tab.texts(css(".text")) == ["Here it is.", "Thanks"]
  })
}
