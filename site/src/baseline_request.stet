// Asking for a new baseline, and deciding on that, on a project's screen.
import time { Date }
import widgets/dialog
import widgets/toasts
import ../../share/baseline { baseline_number, basis, pace_of }
import ../../src/baselines
import ../../src/history { History }
import ../../src/projects { Request, Summary }
import ./finish { Finish }
import ./standing { Standing, StandingBadge }
import ./wording

// Goes under the selected forecast. It says whether that was declined, and lets its lead ask.
pub view BaselineOffer(history: History, selected: Int) {
  var asking_for: Int? = none
  live project = history.project
  live is_eligible =
    baseline_number(@project.promises, @project.baselines) is some(current) and selected > current

  if @is_eligible and @project.request?.forecast_number != selected {
    declined = history.record.last_where(
      it => it.change is :baseline_declined(number, _) and number == selected
    )
    if declined is some(entry) and entry.change is :baseline_declined(_, reason) {
      <small class="muted declined">
        "{entry.author} declined this as the baseline: “{reason}”"
      </small>
    }
  }
  if @is_eligible and @project.request is none and history.allowed.has(:request_baseline) {
    <button on.click={@asking_for = selected}>"Request this as the baseline"</button>
  }
  if @asking_for is some(number) {
    <RequestDialog key={number} history={history} number={number} on.close={@asking_for = none}/>
  }
}

view RequestDialog(history: History, number: Int, on.close) {
  <dialog.Dialog aria-label="Ask for a new baseline" on.close={on.close()}>
    <h2>"Ask for a new baseline"</h2>
    // allow(unchecked-edit): the reason starts blank, and replaces nothing.
    <form
      on.submit={
        _ = await Server.baselines.request(history.project.id, number, form)
        toasts.show("Your request is waiting for an executive.", kind: :success)
        on.close()
      }
    >
      <p>
        "The project would be measured from {wording.forecast(number, history.project.promises)}."
      </p>
      <div>
        <label>
          "Why should it be?" <textarea name="reason" rows="2" required autofocus></textarea>
        </label>
      </div>
      <IfAgreed project={history.project} number={number} today={history.today}/>
      <small class="muted">"An executive has to agree, and you can't take the request back."</small>
      <footer>
        <button type="button" on.click={on.close()}>"Cancel"</button>
        <button class="primary">"Send request"</button>
      </footer>
    </form>
  </dialog.Dialog>
}

pub view WaitingRequest(history: History) {
  // This doesn't follow the screen, so a decision is for the request that was opened.
  var opened: Request? = none

  if history.project.request is some(request) {
    <div class="card row waiting-request">
      <RequestText history={history} request={request}/>
      if history.allowed.has(:decide_baseline) {
        <button class="end" on.click={@opened = request}>"Review the request"</button>
      } else {
        <span class="muted end">"Waiting for an executive"</span>
      }
    </div>
  }
  if @opened is some(request) {
    <DecisionDialog
      key={request.entry}
      history={history}
      request={request}
      on.close={@opened = none}
    />
  }
}

view RequestText(history: History, request: Request) {
  entry = history.record[request.entry - 1]
  :baseline_requested(number, reason) = entry.change else panic("a request is on record")

  <div class="request-text">
    <strong>
      "{entry.author} asked for {wording.forecast(number, history.project.promises)} to be the baseline"
    </strong>
    <p>{reason}</p>
  </div>
}

view DecisionDialog(history: History, request: Request, on.close) {
  live project = history.project

  <dialog.Dialog aria-label="Decide on a new baseline" on.close={on.close()}>
    <h2>"Decide on a new baseline"</h2>
    // allow(unchecked-edit): the reason starts blank, and replaces nothing.
    <form
      on.submit={
        await Server.baselines.decline(@project.id, request.entry, form)
        toasts.show("You've declined the request.", kind: :success)
        on.close()
      }
    >
      <RequestText history={history} request={request}/>
      if @project.request == request {
        <IfAgreed project={@project} number={request.forecast_number} today={history.today}/>
      } else {
        <p class="alert warning" role="status">
          "This request has since been decided, or has lapsed."
        </p>
      }
      <div>
        <label>"If you decline, say why" <textarea name="reason" rows="2"></textarea></label>
      </div>
      <small class="muted">"An agreement can't be undone."</small>
      <footer>
        <button type="button" on.click={on.close()}>"Not now"</button>
        <button>"Decline"</button>
        <button
          type="button"
          class="primary"
          on.click={
            await Server.baselines.agree(@project.id, request.entry)
            toasts.show("The new baseline is agreed.", kind: :success)
            on.close()
          }
        >
          "Agree"
        </button>
      </footer>
    </form>
  </dialog.Dialog>
}

// The standing and the projected finish that agreeing to this forecast would give.
view IfAgreed(project: Summary, number: Int, today: Date) {
  baselines = project.baselines + [number]
  pace = pace_of(project.promises, baselines, today) else return
  agreed = Summary { ..project, baselines, pace }
  finish = Finish.of(agreed) else return

  <div class="preview" role="status">
    <div class="row">
      <strong>"If it's agreed"</strong>
      <StandingBadge standing={Standing.of(agreed, today)}/>
    </div>
    <p>
      "{finish.label()}: "
      // Unlike the project's screen, this doesn't give a finish the standing's color.
      <span class={if finish.own_tone() is some(tone) { "figure tone-{tone}" }}>
        {finish.words()}
      </span>
    </p>
    if basis(project.promises, baselines) is :start_despite_agreement {
      <p>"The baseline wouldn't be used yet, because {wording.why_unused(pace)}."</p>
    }
  </div>
}
