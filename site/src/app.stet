// The page's frame, and its steps.
import icons { Icon }
import widgets/dialog
import widgets/tabs
import widgets/toasts
import ./entries
import ./leaving { Unsaved }
import ./navigation { Step }
import ./rules/application { Application }
import ./state
import ./views/chart { Chart }
import ./views/document { Document }
import ./views/finishing { Finishing }
import ./views/people { People }
import ./views/shareholders { Shareholders }
import ./views/shares { Shares }
import ./views/threshold_picker { ThresholdPicker }
import ./views/toolbar { ExampleBanner, Toolbar }

// No handler, even one that's added later, can edit the form in a way that skips `state.change`.
claim never uses Storage.set except [state.change, state.sign, state.step_back, state.step_forward]

// However two entries come to be combined, what was being typed under the duplicate is handed over.
claim before Application.combine(_, duplicate, kept) { entries.hand_over(duplicate, kept) called }

view Page() {
  <div id="top" class="page">
    <header class="masthead screen-only">
      <h1><Icon name={icons.network}/>"Who Owns This Company"</h1>
      <Toolbar/>
    </header>
    if state.is_unreadable {
      <p class="alert danger" role="alert">"The form that was saved here couldn't be read."</p>
    }
    <ExampleBanner/>
    <main>
      <tabs.Tabs
        id="steps"
        class="steps screen-only"
        aria-label="Steps"
        items={Step.all}
        selected={navigation.step}
        on.select={navigation.show(value)}
      >
        view label(step) { <span class="step-label">{step.title}</span> }
      </tabs.Tabs>
      <tabs.Panel id="steps">
        match navigation.step {
          :shareholders => <Workspace next={:people}>
            <Shareholders key={state.form.number}/>
          </Workspace>
          :people => <Workspace next={:declaration}><People key={state.form.number}/></Workspace>
          :declaration => <div class="review"><Document/><Finishing/></div>
        }
      </tabs.Panel>
    </main>
    if entries.has_half_typed { <Unsaved/> }
    <dialog.ConfirmDialog/>
    <toasts.ToastList/>
  </div>
}

// A step's fields, with what they come to alongside.
view Workspace(next: Step, children: view()) {
  <div class="workspace">
    <div class="step">
      children()
      <button class="primary next" on.click={navigation.continue_to(next)}>
        "Next: {next.title}"<Icon name={icons.arrow_right}/>
      </button>
    </div>
    <aside class="panel" aria-label="Ownership so far"><ThresholdPicker/><Chart/><Shares/></aside>
  </div>
}
