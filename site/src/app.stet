// Spare Parts Budget Curve, which divides an airline's spares budget among its fleets.
import icons { Icon }
import widgets/tabs
import widgets/tooltips
import ./compare_screen { CompareScreen }
import ./plan_screen { PlanScreen }
import ./screens { Screen }

view Page() {
  <div class="app">
    <header class="top-bar dark">
      <h1><Icon name={icons.plane}/>"Spare Parts Budget Curve"</h1>
      <tabs.Tabs
        id="screens"
        aria-label="Screens"
        items={Screen.all}
        selected={screens.current}
        on.select={screens.open(value)}
      >
        view label(screen) { {screen.label} }
      </tabs.Tabs>
    </header>
    <main>
      <tabs.Panel id="screens">
        match screens.current {
          :plan => <PlanScreen/>
          :compare => <CompareScreen/>
        }
      </tabs.Panel>
    </main>
    <tooltips.Tooltips/>
  </div>
}
