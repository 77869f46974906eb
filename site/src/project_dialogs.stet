// The dialog that starts a project.
import router
import widgets/dialog
import ../../src/people
import ../../src/projects
import ./layout { Field }

pub view NewProjectDialog(may_choose_lead: Bool, on.close) {
  <dialog.Dialog aria-label="Start a project" on.close={on.close()}>
    <h2>"Start a project"</h2>
    <form
      on.submit={
        id = await Server.projects.start(form)
        router.push("/projects/{id}")
      }
    >
      <Field label="Name" name="name" required autofocus autocomplete="off"/>
      <Field label="What will be delivered?" name="description" autocomplete="off"/>
      if may_choose_lead { <LeadSelect label="Lead"/> }
      <footer>
        <button type="button" on.click={on.close()}>"Cancel"</button>
        <button class="primary">"Start project"</button>
      </footer>
    </form>
  </dialog.Dialog>
}

// Two people may have the same name, so each has their address too.
view LeadSelect(label: Str) {
  live everyone = Server.people.list()

  <div>
    <label>
      {label}
      <select name="lead_id" required>
        <option value="">"Choose someone"</option>
        for person in (@everyone else []) if not person.is_disabled {
          <option value={person.id}>"{person.name} ({person.email})"</option>
        }
      </select>
    </label>
  </div>
}
