// The boxes for the budget, and for the delivery charge that comes out of it.
import ./commands
import ./money { Budget, Charge, Usd }
import ./show
import ./workbook

fn read_budget(typed: Str) -> Budget? { Budget.of(try money.read(typed)) }

pub view BudgetField() {
  <MoneyField
    id="budget"
    label="Budget"
    amount={workbook.budget}
    parse={read_budget}
    on.enter={commands.set_budget(value)}
  >
    "Enter an amount such as 250,000 or 1.5m, up to $10 billion. The plan is still for {show.dollars(workbook.budget)}."
  </MoneyField>
}

pub view ChargeField() {
  <MoneyField
    id="charge"
    label="Delivery charge"
    amount={workbook.charge}
    parse={money.read_charge}
    on.enter={commands.set_charge(value)}
  >
    "Enter an amount from $0 to $1,000,000 in whole cents, such as 750.50 or 1k. The charge is still {show.dollars(workbook.charge)}."
  </MoneyField>
}

// What `parse` refuses stays in the box, and the children say why.
view MoneyField<T: Owned + Copy>(
  id: Literal,
  label: Str,
  amount: Usd,
  parse: fn(Str) -> T?,
  children: view(),
  on.enter: T,
) {
  var mistake: Text? = none

  fn enter(typed: Str) {
    if parse(typed) is some(entered) {
      @mistake = none
      on.enter(entered)
    } else {
      @mistake = typed
    }
  }

  task forget_mistake {
    restart on amount

    @mistake = none
  }

  <section class="money-field {id}">
    <h2><label for={id}>{label}</label></h2>
    <div class="input">
      <span aria-hidden="true">"$"</span>
      <input
        id={id}
        autocomplete="off"
        aria-invalid={@mistake is not none}
        value={@mistake else show.plain_dollars(amount)}
        on.change={enter(value)}
      />
    </div>
    if @mistake is not none {
      <small class="field-error" role="alert">children()</small>
    }
  </section>
}
