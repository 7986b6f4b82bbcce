// One project's threads and members.
import editing { Draft }
import icons { Icon }
import widgets/dialog
import ../../src/account
import ../../src/inbox
import ../../src/projects { ProjectDetails }
import ./composer { NewThreadDialog }
import ./layout { Field }
import ./members { Members }
import ./shell { Shell }
import ./thread_list { ThreadList }

view ProjectScreen(id: Text) at "/projects/{id}" in Shell {
  live me = await Server.account.me()
  live project = await Server.projects.one(id)
  live threads = await Server.inbox.in_project(id)
  live askable = await Server.projects.askable(id)
  var is_renaming = false
  var is_starting = false

  <title>{@project.name}</title>
  <header>
    <h1>{@project.name}</h1>
    if @project.may_manage {
      <button class="ghost" on.click={@is_renaming = true}>
        <Icon name={icons.pencil}/>
        "Rename"
      </button>
    }
    if @project.is_member {
      <button class="primary" on.click={@is_starting = true}>
        <Icon name={icons.plus}/>
        "New thread"
      </button>
    }
  </header>
  <div class="with-aside">
    if not @project.is_member {
      <div class="empty">
        <p>"Only this project's members can read its threads."</p>
        <button class="primary" on.click={await Server.projects.add_member(id, @me.id)}>
          "Join this project"
        </button>
      </div>
    } else if @threads.is_empty() {
      <p class="empty">"There are no threads yet. Start one for each thing there is to discuss."</p>
    } else {
      <ThreadList threads={@threads}/>
    }
    <Members project={@project}/>
  </div>
  if @is_starting {
    <NewThreadDialog project_id={id} others={@askable} on.close={@is_starting = false}/>
  }
  if @is_renaming {
    <RenameDialog project={@project} on.close={@is_renaming = false}/>
  }
}

view RenameDialog(project: ProjectDetails, on.close) {
  var draft = Draft.of(project.name)

  <dialog.Dialog aria-label="Rename the project" on.close={on.close()}>
    <form
      edits={edit @draft}
      key={project.id}
      on.submit={
        await Server.projects.rename(project.id, form)
        on.close()
      }
    >
      <h2>"Rename the project"</h2>
      <Field label="Project name" value={edit @draft} required autofocus/>
      <footer>
        <button type="button" on.click={on.close()}>"Cancel"</button>
        <button class="primary">"Save"</button>
      </footer>
    </form>
  </dialog.Dialog>
}
