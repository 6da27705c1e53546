// Spare Parts Budget Curve, which divides an airline's spares budget among its fleets.
import ./budget_field { BudgetField }
import ./shopping_list { ShoppingList }

view Page() {
  <main class="flow">
    <h1>"Spare Parts Budget Curve"</h1>
    <BudgetField/>
    <ShoppingList/>
  </main>
}
