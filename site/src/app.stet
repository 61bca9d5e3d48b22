import widgets/toasts
import ./controller_table { ControllerTable }
import ./curve_panel { CurvePanel }
import ./verdict { Verdict }

view Page() {
  <main>
    <header class="bar full">
      <hgroup>
        <h1>"Quiet Fan Curve"</h1>
        <p>
          "Pull the two curves apart until the fan stops surging. Between them, it holds its speed."
        </p>
      </hgroup>
    </header>
    <CurvePanel/>
    <Verdict/>
    <ControllerTable/>
    <toasts.ToastList/>
  </main>
}
