// A part's forecast, which follows its form as that's filled in.
import ./airline { Part }
import ./forecast { Forecast }
import ./show
import ./workbook

const bars = 10
const bars_below_owned = 3

// `part` is none until the fields that matter have been filled in.
pub view PartPreview(part: Part?) {
  <div class="preview">
    if part is some(entered) and entered.has_fleet(workbook.fleets) {
      if entered.in_repair(workbook.fleets) > F64(airline.max_in_repair) {
        <p>"That's too many failures to forecast."</p>
      } else {
        <WaitingBars forecast={Forecast.of(entered, workbook.fleets)}/>
      }
    } else {
      <p>"Enter a failure rate and a repair time, and tick a fleet, to see a forecast."</p>
    }
  </div>
}

view WaitingBars(forecast: Forecast) {
  part = forecast.part
  lowest = max(0, part.owned - bars_below_owned)
  tallest = max(forecast.days_waiting(lowest), 1.0)

  <p>
    "On average {show.estimate(part.failures_a_year(workbook.fleets))} fail each year, and {show.estimate(part.in_repair(workbook.fleets))} are in repair. These are the days of waiting a year, by the number of spares in stock."
  </p>
  <ol>
    for stock in lowest..lowest + bars {
      days = forecast.days_waiting(stock)
      <li class.is-owned={stock == part.owned}>
        <span class="days">{show.estimate(days)}</span>
        <span class="bar" style.height="{(4.0 * days / tallest).round_to(2)}rem"></span>
        <span class="stock">"{stock}"</span>
      </li>
    }
  </ol>
}
