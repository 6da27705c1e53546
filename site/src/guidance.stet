// The words that help someone who's new to the page.
import icons { Icon }
import widgets/dialog
import ./no_fleet { NoFleetWarning }
import ./replacing
import ./screens
import ./workbook

pub view ExampleNote() {
  <p class="example-note">
    <strong>"One generator, or forty valves? "</strong>
    "This page buys next whichever spare prevents the most waiting for its price. The airline is made up, so play with it or "
    <button class="link" on.click={screens.open(:airline)}>"enter your own"</button>
    "."
  </p>
}

pub view StartAfresh() {
  <p class="alert primary start-afresh">
    <span>"This airline is made up. Change any of it, or start with an empty one."</span>
    <button class="small" on.click={replacing.clear()}>"Start from scratch"</button>
  </p>
}

pub view NothingToPlan() {
  <section class="panel nothing">
    <Icon name={icons.plane_takeoff}/>
    <h2>"There's nothing to plan yet"</h2>
    <NoFleetWarning/>
    <p class="muted">
      "Enter your fleets and the parts that they use, and the curve will appear here."
    </p>
    <div class="row">
      <button class="primary" on.click={screens.open(:airline)}>"Enter fleets and parts"</button>
      if workbook.is_empty {
        <button on.click={replacing.load_example()}>"Load the example"</button>
      }
    </div>
  </section>
}

pub view HelpButton() {
  var is_open = false

  <button
    class="ghost icon"
    aria-label="How it works"
    data-tip="How it works"
    on.click={@is_open = true}
  >
    <Icon name={icons.circle_question_mark}/>
  </button>
  if @is_open {
    <dialog.Dialog aria-label="How it works" on.close={@is_open = false}>
      <h2 tabindex="-1" autofocus>"How it works"</h2>
      <Method/>
      <footer><button class="primary" on.click={@is_open = false}>"Close"</button></footer>
    </dialog.Dialog>
  }
}

view Method() {
  <ol>
    <li>
      <strong>"Parts fail at random. "</strong>
      "A failed unit is swapped for a spare and sent for repair. Whenever more units are in repair than you have spares, aircraft wait. Two aircraft that wait for a day make two days of waiting."
    </li>
    <li>
      <strong>"A shared part has one stock. "</strong>
      "Its waiting and its cost are divided among its fleets by how much each one flies."
    </li>
    <li>
      <strong>"The list grows one unit at a time. "</strong>
      "Starting from what you own, it adds the spare that prevents the most weighted waiting for each dollar. If that doesn't fit the budget, it takes the best that does. It stops when nothing that fits would prevent a real minute a year, among the fleets that have any weight."
    </li>
    <li>
      <strong>"Weights choose the parts. "</strong>
      "Only their proportions matter. The curve always shows real days, so favoring one fleet usually makes the total fall more slowly."
    </li>
    <li>
      <strong>"Limits overrule the list. "</strong>
      "A part may have a minimum stock and a maximum, which count what's owned plus what's bought. The units that reach a minimum are required and come first, whatever they prevent, unless no fleet uses the part. Nothing else is bought until every minimum is met, and nothing is bought above a maximum. Every weighting obeys the same limits."
    </li>
    <li>
      <strong>"An order pays for delivery once. "</strong>
      "The delivery charge goes on top of any order that has a spare, and an empty one pays nothing. The budget has to cover it too, so the spares get what's left. They're still ranked by their own prices. The charge prevents no waiting, and is in no fleet's share of the money."
    </li>
    <li>
      <strong>"Another combination can be far better. "</strong>
      "A few cheap spares may leave too little for a costly one that would have prevented more than the whole list. So the page tries one other list, with a minimum for the part that's “Next in line”. It offers that if it meets every minimum, leaves less weighted waiting and saves a real day a year. Only your press sets the minimum."
    </li>
  </ol>
  <p class="muted">
    "These are long-run averages, for one store and steady flying. An aircraft that waits for two parts is counted twice. Waiting isn't limited by the number of aircraft, so the forecast overstates a small fleet that's badly short."
  </p>
}
