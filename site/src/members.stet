// A project's members, whom staff can add and remove.
import avatar { Avatar }
import icons { Icon }
import text_search
import widgets/combobox
import widgets/dialog
import ../../src/account { Member }
import ../../src/people
import ../../src/projects { ProjectDetails }

pub view Members(project: ProjectDetails) {
  <aside class="card stack members">
    <h2>"Members"</h2>
    <ul>
      for member in project.members {
        <li>
          <Avatar name={member.name}/>
          <span class="name">{member.name}</span>
          if member.is_client { <span class="badge">"Client"</span> }
          if project.may_manage { <RemoveButton project={project} member={member}/> }
        </li>
      }
    </ul>
    if project.may_manage { <MemberPicker project={project}/> }
  </aside>
}

view RemoveButton(project: ProjectDetails, member: Member) {
  <button
    class="ghost icon small"
    aria-label="Remove {member.name}"
    on.click={
      if await dialog.confirm(
        "Remove {member.name} from {project.name}?",
        detail: "They won't be able to read its threads. What they wrote will stay.",
        accept: "Remove",
        is_destructive: true,
      ) {
        await Server.projects.remove_member(project.id, member.id)
      }
    }
  >
    <Icon name={icons.x}/>
  </button>
}

view MemberPicker(project: ProjectDetails) {
  var typed = ""
  live everyone = Server.people.list()
  live offered = (@everyone else []).filter(account => {
    account.status is not :disabled
      and not project.members.any(member => member.id == account.id)
      and text_search.contains("{account.name} {account.email}", @typed)
  })

  <combobox.Combobox
    aria-label="Add a member"
    placeholder="Add a member…"
    mode={:auto_highlight}
    no_options="Nobody else matches. You can invite them from People."
    text={@typed}
    options={@offered}
    on.input={@typed = value}
    on.pick={
      @typed = ""
      Server.projects.add_member(project.id, value.id)
    }
  >
    view row(account) {
      <span class="stack offered">
        {account.name}
        <small class="muted">"{account.email} · {account.role.name}"</small>
      </span>
    }
  </combobox.Combobox>
}
