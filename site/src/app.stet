// Spare Parts Budget Curve, which divides an airline's spares budget among its fleets.
import icons { Icon }
import widgets/dialog
import widgets/shortcuts { Command }
import widgets/tabs
import widgets/toasts
import widgets/tooltips
import ./compare_screen { CompareScreen }
import ./data_panel { DataPanel }
import ./fleet_list { FleetList }
import ./guidance { HelpButton, NothingToPlan, StartAfresh }
import ./history
import ./limits_dialog { OpenLimits }
import ./part_list { PartList }
import ./plan_screen { PlanScreen }
import ./replace_dialog { ReplaceDialog }
import ./screens { Screen }
import ./unread { UnreadWarnings }
import ./workbook

// Data that couldn't be read is only discarded once the buyer has said yes. Nothing else writes
// to the browser's storage, apart from making a change, undoing one and redoing one.
claim before unread.discard(_) { dialog.confirm returned true }

claim never uses Storage.set except [unread.discard, history.change, history.go]

type Shortcut = undo | redo

const key_bindings = [
  Command { id: Shortcut.undo, label: "Undo", keys: "mod+z" },
  Command { id: Shortcut.redo, label: "Redo", keys: "mod+shift+z" },
]

view Page() {
  var keys = shortcuts.Listener()

  <div
    class="app"
    on.keydown={
      shortcut = @keys.press(event, key_bindings) else return
      match shortcut {
        :undo => history.undo_step()
        :redo => history.redo_step()
      }
    }
  >
    <header class="top-bar">
      <h1><Icon name={icons.plane}/>"Spare Parts Budget Curve"</h1>
      <tabs.Tabs
        id="screens"
        aria-label="Screens"
        items={Screen.all}
        selected={screens.current}
        on.select={screens.open(value)}
      >
        view label(screen) { {screen.label} }
      </tabs.Tabs>
      <div class="tools"><HistoryButtons/><HelpButton/></div>
    </header>
    <main>
      <UnreadWarnings/>
      <tabs.Panel id="screens">
        has_parts = not workbook.parts.is_empty() and not workbook.fleets.is_empty()
        match screens.current {
          :plan | :compare if not has_parts => <NothingToPlan/>
          :plan => <PlanScreen/>
          :compare => <CompareScreen/>
          :airline => <AirlineScreen/>
        }
      </tabs.Panel>
    </main>
    <OpenLimits/>
    <ReplaceDialog/>
    <dialog.ConfirmDialog/>
    <toasts.ToastList/>
    <tooltips.Tooltips/>
  </div>
}

view AirlineScreen() {
  <div class="screen">
    if workbook.is_example { <StartAfresh/> }
    <FleetList/>
    <PartList/>
    <DataPanel/>
  </div>
}

view HistoryButtons() {
  <button
    class="ghost icon"
    aria-label="Undo the last change"
    data-tip="Undo"
    disabled={not history.can_undo}
    on.click={history.undo_step()}
  >
    <Icon name={icons.undo_2}/>
  </button>
  <button
    class="ghost icon"
    aria-label="Redo"
    data-tip="Redo"
    disabled={not history.can_redo}
    on.click={history.redo_step()}
  >
    <Icon name={icons.redo_2}/>
  </button>
}
