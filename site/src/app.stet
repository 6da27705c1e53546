// Spare Parts Budget Curve, which divides an airline's spares budget among its fleets.
import icons { Icon }
import widgets/tooltips
import ./plan_screen { PlanScreen }

view Page() {
  <div class="app">
    <header class="top-bar dark">
      <h1><Icon name={icons.plane}/>"Spare Parts Budget Curve"</h1>
    </header>
    <main><PlanScreen/></main>
    <tooltips.Tooltips/>
  </div>
}
