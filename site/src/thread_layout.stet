// What's at the top of each of a thread's screens.
import icons { Icon }
import ../../src/threads
import ./shell { Shell }

pub view ThreadLayout(id: Text, children: view()) at "/threads/{id}" in Shell {
  live thread = await Server.threads.one(id)

  <title>{@thread.title}</title>
  <header>
    <div>
      <a class="crumb" href="/projects/{@thread.project.id}">
        <Icon name={icons.chevron_left}/>
        {@thread.project.name}
      </a>
      <h1>{@thread.title}</h1>
    </div>
  </header>
  children()
}
