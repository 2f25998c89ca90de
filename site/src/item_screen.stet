// One item of the bill.
import calls
import router
import widgets/dialog
import ../../src/account
import ../../src/bill { BillItem }
import ./bill_table { AddedBadge }
import ./figures { Change, Measured, amount }
import ./layout { Shell }
import ./measurements_form { Measurements }
import ./query_form { ItemQueries }
import ./sign_in { SignInForm }
import ./tender_forms { EditItemDialog }
import ../../src/preparing

view ItemScreen(reference: Text) at "/items/{reference}" in Shell {
  live viewer = await Server.account.viewer()
  live history = await Server.bill.history(reference)
  live takes_queries = await Server.bill.takes_queries()
  live item = @history.item

  <title>"Item {reference}"</title>
  <main class="flow">
    <header>
      <hgroup>
        <h1>"{reference} · {@item.section}"</h1>
        <p>{@item.description}</p>
      </hgroup>
      if @item.added_by is some(number) { <AddedBadge addendum={number}/> }
      if not @history.is_issued { <UnissuedItemButtons item={@item}/> }
    </header>
    <dl class="stats ledger">
      if not @history.adjustments.is_empty() {
        <div>
          <dt>"As issued"</dt>
          <dd><Measured figure={amount(@item.original)} unit={@item.unit}/></dd>
        </div>
      }
      for step in @history.adjustments {
        <div>
          <dt><a href="/addenda#addendum-{step.addendum}">"Addendum {step.addendum}"</a></dt>
          <dd><Change by={step.change} unit={@item.unit}/></dd>
        </div>
      }
      <div>
        <dt>"Quantity now"</dt>
        <dd><Measured figure={amount(@item.quantity)} unit={@item.unit}/></dd>
      </div>
    </dl>
    if @viewer?.is_estimator == true {
      <Measurements item={@item}>
        if @history.is_issued {
          "If you change their total, the correction waits for your next addendum."
        } else {
          "Their total is the quantity in the bill."
        }
      </Measurements>
    } else if @viewer is not none {
      <ItemQueries item={@item} takes_queries={@takes_queries}/>
    } else if @takes_queries {
      <section>
        <div class="columns">
          <hgroup>
            <h2>"Does this quantity look wrong?"</h2>
            <p>
              "Sign in to send the estimator your own measurements. If she corrects it, everyone hears at once, and nobody is told who asked."
            </p>
          </hgroup>
          <div><SignInForm/></div>
        </div>
      </section>
    }
  </main>
}

view UnissuedItemButtons(item: BillItem) {
  live decision = calls.deciding_on(item)
  var is_editing = false

  fn remove() {
    question = "Remove {item.reference} and its measurements?"
    if await dialog.confirm(question, accept: "Remove", is_destructive: true) {
      await Server.preparing.remove_item(@decision.seen)
      router.replace("/")
    }
  }

  <button class="ghost" on.click={await remove()}>"Remove item"</button>
  <button on.click={@is_editing = true}>"Edit item"</button>
  if @is_editing {
    <EditItemDialog item={item} is_issued={false} on.close={@is_editing = false}/>
  }
}
