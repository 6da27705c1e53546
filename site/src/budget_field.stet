import ./money { Budget }
import ./show
import ./workbook

pub view BudgetField() {
  var mistake: Text? = none

  fn enter(typed: Str) {
    if money.read(typed) is some(amount) and Budget.of(amount) is some(budget) {
      @mistake = none
      workbook.set_budget(budget)
    } else {
      @mistake = typed
    }
  }

  task forget_mistake {
    restart on workbook.budget

    @mistake = none
  }

  <section class="budget">
    <h2><label for="budget">"Budget"</label></h2>
    <div class="input">
      <span aria-hidden="true">"$"</span>
      <input
        id="budget"
        autocomplete="off"
        aria-invalid={@mistake is not none}
        value={@mistake else show.plain_dollars(workbook.budget)}
        on.change={enter(value)}
      />
    </div>
    if @mistake is not none {
      <small class="field-error" role="alert">
        "Enter an amount such as 250,000 or 1.5m, up to $10 billion. The plan is still for {show.dollars(workbook.budget)}."
      </small>
    }
  </section>
}
