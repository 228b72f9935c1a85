// What to order: for each wood and section that's short, its pieces and the boards that would do.
import ../../share/names { isolated }
import ../../share/timber
import ../../src/buying { Choice, Purchase, ShortPart }
import ./job_heading { DueDate }
import ./layout { Workshop }
import ./paper { PrintButton }

view BuyingScreen() at "/buy" in Workshop {
  live purchases = await Server.buying.list()

  <title>"To buy"</title>
  <header>
    <h1>"To buy"</h1>
    <PrintButton/>
  </header>
  if @purchases.is_empty() {
    <p class="empty">"There's nothing to buy. Every piece of every open job has a board."</p>
  }
  for purchase in @purchases key "{purchase.stock.wood} {purchase.stock.section()}" {
    <PurchaseCard purchase={purchase}/>
  }
}

view PurchaseCard(purchase: Purchase) {
  <article class="card purchase">
    <h2>{purchase.stock.label()}</h2>
    <div class="columns">
      <div>
        <h3>"No board for these"</h3>
        <ul class="list short-parts">
          for part in purchase.parts { <PartRow part={part}/> }
        </ul>
      </div>
      <div class="choices">
        if purchase.parts.all(part => part.is_special_order) {
          <p class="muted">"These are all longer than any length sold."</p>
        } else if purchase.choices is some(choices) {
          <h3>"Buy any one of these"</h3>
          <ul class="list">
            for choice in choices { <ChoiceRow choice={choice}/> }
          </ul>
          if purchase.parts.any(part => part.is_special_order) {
            <p class="muted">"The special orders aren't included."</p>
          }
        } else {
          <p class="muted">"There's too much to work out how many boards this would take."</p>
        }
      </div>
    </div>
  </article>
}

view PartRow(part: ShortPart) {
  <li>
    <div>
      <span>"{part.count} × {isolated(part.name)}, {part.length} mm"</span>
      <small>
        <a href="/jobs/{part.job.number}">{isolated(part.job.details.name)}</a>
        " · "
        <DueDate job={part.job}/>
      </small>
    </div>
    if part.is_special_order { <span class="badge warning">"Special order"</span> }
  </li>
}

view ChoiceRow(choice: Choice) {
  <li class.best={choice.is_best}>
    <span>"{choice.count} × {choice.length} mm"</span>
    if choice.is_best { <span class="badge success">"Least timber"</span> }
    <span class="number end">{timber.exact_metres(choice.count * choice.length)}</span>
  </li>
}
