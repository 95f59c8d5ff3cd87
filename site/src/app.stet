import widgets/dialog
import widgets/toasts
import widgets/tooltips
import ./commands
import ./film { Film }
import ./masthead { Masthead }
import ./saving
import ./sheet { Sheet }
import ./toolbox { Toolbox }

view Page() {
  <div class="studio light" on.keydown={commands.press_key(event)}>
    <Masthead/>
    <main>
      <Toolbox/>
      <Sheet/>
      <Film/>
    </main>
    if saving.is_open { <saving.SaveDialog/> }
    <dialog.ConfirmDialog/>
    <toasts.ToastList/>
    <tooltips.Tooltips/>
  </div>
}
