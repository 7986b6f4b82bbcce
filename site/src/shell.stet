// The frame around every screen that needs an account.
import avatar { Avatar }
import icons { Icon }
import router
import ../../src/account
import ../../src/projects
import ./layout { Layout }

pub view Shell(children: view()) in Layout {
  live me = await Server.account.me()
  live mine = await Server.projects.mine()
  live path = router.segments()

  task live { await Server.follow_changes() }

  <div class="shell side">
    <header>
      <a class="brand" href="/"><Icon name={icons.sunrise}/>"Catch Up"</a>
      <nav aria-label="Main">
        <a href="/" aria-current={if @path.is_empty() { "page" }}>
          <Icon name={icons.inbox}/>
          "Inbox"
        </a>
        <a href="/projects" aria-current={if @path == ["projects"] { "page" }}>
          <Icon name={icons.folders}/>
          "Projects"
        </a>
        for project in @mine {
          <a
            class="project-link wide-only"
            href="/projects/{project.id}"
            aria-current={if @path.last() == project.id { "page" }}
          >
            <span>{project.name}</span>
          </a>
        }
        if @me.is_staff {
          <a href="/people" aria-current={if @path == ["people"] { "page" }}>
            <Icon name={icons.users}/>
            "People"
          </a>
        }
      </nav>
      <div class="row me">
        <a href="/account" aria-label="Your account">
          <Avatar name={@me.name}/>
          <span class="wide-only">{@me.name}</span>
        </a>
        <button
          class="ghost icon"
          aria-label="Sign out"
          data-tip="Sign out"
          on.click={Server.sign_out("/")}
        >
          <Icon name={icons.log_out}/>
        </button>
      </div>
    </header>
    <main class="flow">children()</main>
  </div>
}
