// The things that are done to a project only now and then.
import calls
import icons { Icon }
import widgets/dialog
import widgets/menus { Menu, MenuItem }
import ../../src/history { History }
import ../../src/projects
import ./project_dialogs { DetailsDialog, HandOverDialog }

pub view ProjectMenu(history: History) {
  live project = history.project
  live name = @project.details.name
  live decision = calls.deciding_on(@project.revision)
  var is_describing = false
  var is_handing_over = false

  action deliver() {
    skip if running

    detail = "Today goes on record as its finish. Only an executive can reopen it."
    if await dialog.confirm(
      "Has {@name} been delivered?",
      detail: detail,
      accept: "It's delivered",
    ) {
      await Server.projects.deliver(@project.id, @decision.seen)
    }
  }

  action cancel() {
    skip if running

    detail = "Its forecasts stay on record, but no more can be added."
    if await dialog.confirm(
      "Cancel {@name}?",
      detail: detail,
      accept: "Cancel it",
      decline: "Keep it",
      is_destructive: true,
    ) {
      await Server.projects.cancel(@project.id, @decision.seen)
    }
  }

  action reopen() {
    skip if running

    await Server.projects.reopen(@project.id, @decision.seen)
  }

  <Menu class="icon" aria-label="Manage project">
    view label() { <Icon name={icons.ellipsis}/> }
    if history.allowed.has(:describe) {
      <MenuItem on.click={@is_describing = true}>"Edit details"</MenuItem>
    }
    if history.allowed.has(:hand_over) {
      <MenuItem on.click={@is_handing_over = true}>"Change the lead"</MenuItem>
    }
    if history.allowed.has(:deliver) {
      <MenuItem on.click={deliver()}>"Mark as delivered"</MenuItem>
    }
    if history.allowed.has(:cancel) {
      <MenuItem on.click={cancel()}>"Cancel the project"</MenuItem>
    }
    if history.allowed.has(:reopen) {
      <MenuItem on.click={reopen()}>"Reopen the project"</MenuItem>
    }
  </Menu>
  if @is_describing {
    <DetailsDialog project={@project} on.close={@is_describing = false}/>
  }
  if @is_handing_over {
    <HandOverDialog project={@project} on.close={@is_handing_over = false}/>
  }
}
