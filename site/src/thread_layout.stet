// What's at the top of each of a thread's screens.
import icons { Icon }
import router
import widgets/tabs
import ../../src/threads
import ./shell { Shell }

table Tab      | label: Str {
  catch_up     | "Catch up"
  all_messages | "All messages"
  summaries    | "Summaries"
}

pub view ThreadLayout(id: Text, children: view()) at "/threads/{id}" in Shell {
  live thread = await Server.threads.one(id)
  live selected = match router.segments().get(2) {
    some("all") => Tab.all_messages
    some("summaries") => Tab.summaries
    else => Tab.catch_up
  }

  <title>{@thread.title}</title>
  <header>
    <div>
      <a class="crumb" href="/projects/{@thread.project.id}">
        <Icon name={icons.chevron_left}/>
        {@thread.project.name}
      </a>
      <h1>{@thread.title}</h1>
    </div>
  </header>
  <tabs.Tabs
    id="thread"
    aria-label="Views of this thread"
    items={Tab.all.filter(tab => tab is not :summaries or @thread.may_summarize)}
    selected={@selected}
    on.select={router.push(address(id, value))}
  >
    view label(tab) { {tab.label} }
  </tabs.Tabs>
  <tabs.Panel id="thread">children()</tabs.Panel>
}

fn address(id: Str, tab: Tab) -> Href {
  match tab {
    :catch_up => "/threads/{id}"
    :all_messages => "/threads/{id}/all"
    :summaries => "/threads/{id}/summaries"
  }
}
