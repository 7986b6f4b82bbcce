// The first screen.
import ../../src/account
import ../../src/projects
import ./layout { Field, Layout }

view HomeScreen() at "/" in Layout {
  live is_staff = await Server.account.is_staff()
  live mine = await Server.projects.mine()

  <header>
    <h1>"Projects"</h1>
    <button on.click={Server.sign_out("/")}>"Sign out"</button>
  </header>
  <ul class="list">
    for project in @mine { <li>{project.name}</li> }
  </ul>
  if @is_staff {
    <form on.submit={_ = await Server.projects.create(form)}>
      <Field label="Project name" name="name" required/>
      <button class="primary">"Create project"</button>
    </form>
  }
}
