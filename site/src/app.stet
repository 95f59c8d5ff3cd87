import widgets/toasts
import widgets/tooltips
import ./sheet { Sheet }
import ./toolbox { Toolbox }

view Page() {
  <div class="studio light">
    <header><h1>"Lines That Cannot Sit Still"</h1></header>
    <main>
      <Toolbox/>
      <Sheet/>
    </main>
    <toasts.ToastList/>
    <tooltips.Tooltips/>
  </div>
}
