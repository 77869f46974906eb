// The dialogs that start a project, edit it and give it a new lead.
import calls
import editing { Draft }
import router
import widgets/dialog
import ../../src/people
import ../../src/projects { Summary }
import ./layout { Field }

pub view NewProjectDialog(may_choose_lead: Bool, on.close) {
  <dialog.Dialog aria-label="Start a project" on.close={on.close()}>
    <h2>"Start a project"</h2>
    <form
      on.submit={
        id = await Server.projects.start(form)
        router.push("/projects/{id}")
      }
    >
      <Field label="Name" name="name" required autofocus autocomplete="off"/>
      <Field label="What will be delivered?" name="description" autocomplete="off"/>
      if may_choose_lead { <LeadSelect label="Lead"/> }
      <footer>
        <button type="button" on.click={on.close()}>"Cancel"</button>
        <button class="primary">"Start project"</button>
      </footer>
    </form>
  </dialog.Dialog>
}

pub view DetailsDialog(project: Summary, on.close) {
  var draft = Draft.of(project.details)

  <dialog.Dialog aria-label="Project details" on.close={on.close()}>
    <h2>"Project details"</h2>
    <form
      edits={edit @draft}
      key={project.id}
      on.submit={
        await Server.projects.describe(project.id, form)
        on.close()
      }
    >
      <Field label="Name" value={edit @draft.name} required autofocus/>
      <Field label="What will be delivered?" value={edit @draft.description}/>
      <footer>
        <button type="button" on.click={on.close()}>"Cancel"</button>
        <button class="primary">"Save"</button>
      </footer>
    </form>
  </dialog.Dialog>
}

pub view HandOverDialog(project: Summary, on.close) {
  live decision = calls.deciding_on(project.revision)

  <dialog.Dialog aria-label="Hand over the project" on.close={on.close()}>
    <h2>"Hand over {project.details.name}"</h2>
    <form
      on.submit={
        await Server.projects.hand_over(project.id, @decision.seen, form)
        on.close()
      }
    >
      <p class="muted">
        "The new lead takes over from {project.lead}, with the forecasts so far and any questions that are waiting."
      </p>
      <LeadSelect label="New lead"/>
      <footer>
        <button type="button" on.click={on.close()}>"Cancel"</button>
        <button class="primary">"Hand over"</button>
      </footer>
    </form>
  </dialog.Dialog>
}

// Two people may have the same name, so each has their address too.
view LeadSelect(label: Str) {
  live everyone = Server.people.list()

  <div>
    <label>
      {label}
      <select name="lead_id" required>
        <option value="">"Choose someone"</option>
        for person in (@everyone else []) if not person.is_disabled {
          <option value={person.id}>"{person.name} ({person.email})"</option>
        }
      </select>
    </label>
  </div>
}
