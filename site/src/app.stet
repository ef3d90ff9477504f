import icons { Icon }
import widgets/toasts
import ./views/shareholders { Shareholders }

view Page() {
  <div class="page">
    <header class="masthead">
      <h1><Icon name={icons.network}/>"Who Owns This Company"</h1>
    </header>
    <main><Shareholders/></main>
    <toasts.ToastList/>
  </div>
}
