import icons { Icon }
import widgets/dialog
import widgets/toasts
import ./views/chart { Chart }
import ./views/shareholders { Shareholders }
import ./views/shares { Shares }
import ./views/threshold_picker { ThresholdPicker }
import ./views/toolbar { ExampleBanner, Toolbar }

view Page() {
  <div class="page">
    <header class="masthead">
      <h1><Icon name={icons.network}/>"Who Owns This Company"</h1>
      <Toolbar/>
    </header>
    <ExampleBanner/>
    <main class="workspace">
      <Shareholders/>
      <aside class="panel" aria-label="Ownership so far"><ThresholdPicker/><Chart/><Shares/></aside>
    </main>
    <dialog.ConfirmDialog/>
    <toasts.ToastList/>
  </div>
}
