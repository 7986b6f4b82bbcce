// The list of projects. Staff see all of the agency's, and clients only their own.
import avatar { Avatar }
import icons { Icon }
import router
import widgets/dialog
import ../../src/account
import ../../src/projects { ProjectDetails }
import ./layout { Field }
import ./shell { Shell }

view ProjectsScreen() at "/projects" in Shell {
  live me = await Server.account.me()
  live listed = await Server.projects.all()
  var is_creating = false

  <title>"Projects"</title>
  <header>
    <h1>"Projects"</h1>
    if @me.is_staff {
      <button class="primary" on.click={@is_creating = true}>
        <Icon name={icons.plus}/>
        "New project"
      </button>
    }
  </header>
  if @listed.is_empty() {
    <p class="empty">
      if @me.is_staff {
        "There are no projects yet. Create one, and then add your colleagues and clients to it."
      } else {
        "You aren't in a project yet. Your contact at the agency can add you to one."
      }
    </p>
  }
  <ul class="project-cards">
    for project in @listed { <ProjectCard project={project}/> }
  </ul>
  if @is_creating { <NewProjectDialog on.close={@is_creating = false}/> }
}

view ProjectCard(project: ProjectDetails) {
  <li class="card stack">
    <h2><a class="cover" href="/projects/{project.id}">{project.name}</a></h2>
    <div class="row">
      <span class="faces" aria-hidden="true">
        for member in project.members[..min(5, project.members.size)] {
          <Avatar name={member.name}/>
        }
      </span>
      <small class="muted">{project.members.size.with_noun("member", "members")}</small>
      if not project.is_member { <span class="badge end">"Not joined"</span> }
    </div>
  </li>
}

view NewProjectDialog(on.close) {
  <dialog.Dialog aria-label="New project" on.close={on.close()}>
    <form
      on.submit={
        id = await Server.projects.create(form)
        router.push("/projects/{id}")
      }
    >
      <h2>"New project"</h2>
      <Field label="Project name" name="name" required autofocus autocomplete="off"/>
      <footer>
        <button type="button" on.click={on.close()}>"Cancel"</button>
        <button class="primary">"Create project"</button>
      </footer>
    </form>
  </dialog.Dialog>
}
