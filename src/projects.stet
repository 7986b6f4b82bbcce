// Projects, and who their members are.
import calls { Edit }
import server/backend { Staff, Tx, User }
import server/members { Members }
import ./access
import ./account
import ./account { Member }
import ./rows { Project, Title }
import ./state { database, State }

pub data ProjectLink { key id: Text, name: Text }

pub data ProjectDetails {
  key id: Text,
  name: Title,
  members: List<Member>,
  is_member: Bool,
  may_manage: Bool,
}

export query mine(user: User, db: State) -> List<ProjectLink> {
  access.own_projects(db, user).map(((id, project)) => ProjectLink { id, name: project.name })
}

// A query that takes `db` can't read the accounts, which have the members' roles.
export query all(user: User) -> List<ProjectDetails> {
  (db, accounts) = (database.state(), database.members())
  access.visible_project_ids(db, user).map(id => details(db, accounts, user, id))
}

export query one(user: User, id: Text) -> ProjectDetails {
  details(database.state(), database.members(), user, id)
}

pub fn details(db: State, accounts: Members, user: User, id: Str) -> ProjectDetails {
  project = access.project(db, user, id)
  ProjectDetails {
    id,
    name: project.name,
    members: project.member_ids.map(member_id => account.member(db, accounts, member_id)),
    is_member: db.is_member(id, user.id),
    may_manage: access.is_staff(user),
  }
}

// The members to whom the user can put a question.
export query askable(user: User, id: Text) -> List<Member> {
  askable_in(database.state(), database.members(), user, id)
}

pub fn askable_in(db: State, accounts: Members, user: User, project_id: Str) -> List<Member> {
  others = access.project(db, user, project_id).member_ids.filter(id => id != user.id)
  others
    .filter(id => accounts.get(id)?.disabled != true)
    .map(id => account.member(db, accounts, id))
}

// Returns the project's id. Whoever creates it is its first member.
export mutation create(staff: Staff, edit db: State, edit tx: Tx, name: Title) -> Text {
  id = tx.new_id()
  db.projects.insert(id, Project { name, member_ids: [staff.id] })
  id
}

export mutation rename(staff: Staff, edit db: State, id: Text, name: Edit<Title>) -> Title {
  var project = access.project(db, User.of_staff(staff), id)
  project.name = name.over(project.name)
  db.projects.put(id, project)
  project.name
}

export mutation add_member(staff: Staff, edit db: State, id: Text, person_id: Text) {
  var project = access.project(db, User.of_staff(staff), id)
  if not db.names.has(person_id) { fail calls.invalid("That person no longer has an account.") }
  if project.member_ids.has(person_id) { return }
  project.member_ids.push(person_id)
  db.projects.put(id, project)
  db.past_summaries_at_joining.put((id, person_id), db.past_summaries.size())
  thread_ids = db.thread_ids_in(id)
  for done, thread_id in thread_ids {
    invariant every earlier in thread_ids[..done] {
      db.versions_at_joining.row((earlier, person_id)) == db.version_of(earlier)
    }

    db.versions_at_joining.put((thread_id, person_id), db.version_of(thread_id))
  }
}

// What they wrote stays, and so does their place in each thread, in case they come back.
export mutation remove_member(staff: Staff, edit db: State, id: Text, person_id: Text) {
  var project = access.project(db, User.of_staff(staff), id)
  project.member_ids.retain(member_id => member_id != person_id)
  db.projects.put(id, project)
}

pub fn remove_from_all(edit db: State, person_id: Str) {
  for id in db.projects.all_with_key(it => it.member, person_id).keys() {
    invariant every key: Text {
      if db.projects.row(key) is some(now) {
        (old db).projects.row(key) is some(was)
          and every member_id in now.member_ids { was.member_ids.has(member_id) }
      }
    }

    _ = db.projects.update(id, project => project.member_ids.retain(it => it != person_id))
  }
}
