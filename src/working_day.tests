// A realistic day in one project, which is also what to take screenshots of.
import test_tabs { css }
import server/scenarios { wait }
import ./drafting
import ./main { play }
import ./people { invited }
import ./projects
import ./team { Team, opening }
import ./threads

with scenarios, test_tabs

pub fn working_day() -> Team {
  ((maya, maya_id), (tom, tom_id)) = (invited("Maya Okafor", :staff), invited("Tom Reilly", :staff))
  ((kenji, kenji_id), (_, ingrid_id)) = (invited("Kenji Sato"), invited("Ingrid Halvorsen"))
  project = maya.send(Server.projects.create("Sato Tea online shop"))
  for id in [copy tom_id, copy kenji_id, ingrid_id] {
    maya.send(Server.projects.add_member(project, id))
  }

  _ = tom.send(Server.threads.start(project, opening("Product photography", photography)))
  thread = kenji.send(Server.threads.start(project, opening("Checkout and launch date", request)))
  team = Team { maya, tom, kenji, maya_id, tom_id, kenji_id, project, thread }
  for at, text in discussion {
    wait(9m)
    author = if at % 2 == 0 { team.tom } else { team.maya }
    team.post(author, text, to: if text.starts_with("Kenji,") { team.kenji_id } else { none })
  }

  team.summarize(team.maya, 2, 5, payments)
  team.summarize(team.tom, 4, 8, middle)
  team.summarize(team.tom, 6, 9, shipping)
  team
}

const request = "Before I sign off for the night: we'd like convenience store payment at launch, and we need a firm date for the press release."

const photography = "The studio is booked for Tuesday. We'll shoot the twelve loose-leaf tins first, and the gift sets after lunch if the light holds."

const discussion: List<Text> = [
  "I've been through both payment providers. The one we planned on takes cards and wallets, but has no convenience store option in Japan. The other has all three, and charges 0.3% more for each order.",
  "That's a smaller difference than I feared. How much of the checkout would we have to rebuild? I'd rather not touch the address form again, now that it has passed the accessibility review.",
  "Only the payment step. Store payments arrive up to three days later, though, so we also need an \"awaiting payment\" status, and a reminder email. Call it four days with testing.",
  "Then let's switch. About a third of their current orders are paid in store, so launching without it would cost them far more than the fees.",
  "On shipping: the courier's sandbox is finally working. Chilled delivery for the matcha can't be booked for Okinawa or the outer islands, so those addresses need a fallback.",
  "Kenji, for addresses that can't get chilled delivery, should we send matcha by ordinary post with a warning, or not offer it there at all?",
  "Either is half a day's work, so it won't move the date. I've also added delivery time slots, since the courier gives us those for free and customers will expect them.",
  "Putting it all together: four days for payments, one for shipping, and two for the final run-through. That takes us from the 12th to Friday 19 March, and I'm comfortable committing to it.",
  "Staging will be down for an hour tomorrow morning, Tokyo time, while I switch providers.",
]

const payments = "We're changing payment provider so that you can take convenience store payments at launch. It costs 0.3% more per order and adds four days."

const middle = "The new provider is agreed, and store payments need a reminder email. Chilled delivery isn't available to the islands, and delivery time slots are in."

const shipping = "Launch is now Friday 19 March. Customers can pick delivery time slots. Chilled delivery doesn't reach Okinawa or the outer islands."

test "the client wakes up to two summaries, his question and the latest message" {
  play(() => {
    team = working_day()
    tab = team.kenji.open_tab("/")
    tab.click("Checkout and launch date")
    expect tab.texts(css(".text")) == [payments, shipping, discussion[5], discussion[8]]
  })
}

// A tooltip may repeat an icon's label, but anything else in one has to be in reach of the Tab key.
test "no screen keeps something in a tooltip that only a mouse can open" {
  play(() => {
    team = working_day()
    team.reword(team.tom, 2, "I've been through both providers.")
    draft = team.maya.send(Server.drafting.revise(team.thread, team.summaries()[0].id))
    thread: Text = "/threads/{team.thread}"
    tab = team.maya.open_tab("/")
    for address in [
      Text("/"),
      "/projects",
      "/projects/{team.project}",
      "/people",
      "/account",
      copy thread,
      "{thread}/all",
      "{thread}/summaries",
      "{thread}/drafts/{draft}",
    ] {
      tab.visit(address)
      expect tab.texts(css("[data-tip]:not(a):not(button):not([tabindex]):not([role=img])")) == []
    }
  })
}
