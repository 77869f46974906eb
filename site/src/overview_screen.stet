// The first screen: every project for an executive, and their own for a lead.
import icons { Icon }
import ../../src/account
import ../../src/projects
import ./layout { Shell }
import ./project_dialogs { NewProjectDialog }

view OverviewScreen() at "/" in Shell {
  live all = await Server.projects.list()
  live role = await Server.account.my_role()
  live heading = if @role is :lead { "Your projects" } else { "All projects" }
  var is_starting = false

  <title>{@heading}</title>
  <header>
    <h1>{@heading}</h1>
    <button on.click={@is_starting = true}><Icon name={icons.plus}/>"New project"</button>
  </header>
  if @all.is_empty() {
    <div class="empty">
      <h2>"No projects yet"</h2>
      <p>"Start one, and each week's forecast will be drawn here."</p>
    </div>
  }
  for project in @all {
    <h3><a href="/projects/{project.id}">{project.details.name}</a></h3>
  }
  if @is_starting {
    <NewProjectDialog may_choose_lead={@role is not :lead} on.close={@is_starting = false}/>
  }
}
