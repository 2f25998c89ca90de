// The first screen is the bill of quantities.
import calls
import icons { Icon }
import locale
import router
import widgets/dialog
import ../../src/account
import ../../src/addenda { Published }
import ../../src/bill { Bill }
import ./bill_table { BillTable }
import ./draft_screen { DraftList }
import ./layout { Shell }
import ./tender_forms {
  AddItemDialog, DraftItemDialog, EditTenderDialog, PasteItemsDialog, StartTenderForm,
}
import ../../src/preparing
import ../../src/sample

view BillScreen() at "/" in Shell {
  live viewer = await Server.account.viewer()
  live found = await Server.bill.whole()
  live published = await Server.addenda.list()
  live takes_queries = await Server.bill.takes_queries()
  live is_estimator = @viewer?.is_estimator == true

  <main class="flow">
    if @found is some(tender) {
      <title>{tender.details.title}</title>
      <header>
        <hgroup>
          <h1>{tender.details.title}</h1>
          <p>"Bill of quantities for {tender.details.client}"</p>
        </hgroup>
        if @is_estimator {
          <EstimatorButtons tender={tender}/>
        } else if @takes_queries {
          <a class="button" href="/report"><Icon name={icons.plus}/>"Report a missing item"</a>
        }
        if tender.issued_at is not none {
          <a class="button" href="/bill.csv" rel="external">
            <Icon name={icons.download}/>"Download CSV"
          </a>
        }
      </header>
      <Summary tender={tender} latest={@published.first()} takes_queries={@takes_queries}/>
      if @is_estimator { <DraftList/> }
      purpose = if @is_estimator { "see your measurements" } else { "query its quantity" }
      <BillTable items={tender.items} hint="Open an item to {purpose}."/>
    } else if @is_estimator {
      <Welcome/>
    } else {
      <NoTender/>
    }
  </main>
}

view NoTender() {
  <div class="empty">
    <Icon name={icons.ruler}/>
    <h1>"Nothing is out to tender yet"</h1>
    <p>"The bill of quantities will appear here as soon as the estimator issues it."</p>
  </div>
}

view Welcome() {
  fn load_sample() {
    detail = "It's issued at once and can't be removed, so only load it on a server that's for trying things out."
    if await dialog.confirm("Load the sample job?", detail: detail, accept: "Load it") {
      await Server.sample.load()
    }
  }

  <header>
    <hgroup>
      <h1>"Put a job out to tender"</h1>
      <p>"Bidders don't see the bill until you issue it, and never see your measurements."</p>
    </hgroup>
  </header>
  <div class="columns">
    <StartTenderForm/>
    <div class="card stack">
      <h2>"Or try a sample"</h2>
      <p class="muted">
        "A school extension, with twelve measured items, a first addendum, five queries to review and a report of a missing item."
      </p>
      <div><button on.click={await load_sample()}>"Load the sample job"</button></div>
    </div>
  </div>
}

type OpenDialog = details | adding | pasting | drafting

view EstimatorButtons(tender: Bill) {
  live decision = calls.deciding_on(tender.items)
  var open: OpenDialog? = none

  fn issue() {
    detail = "Anyone will be able to read it, and only an addendum can then change a quantity."
    if await dialog.confirm("Issue the bill?", detail: detail, accept: "Issue") {
      await Server.preparing.issue(@decision.seen)
    }
  }

  <button class="ghost" on.click={@open = :details}>"Edit details"</button>
  if tender.issued_at is none {
    <button class="ghost" on.click={@open = :pasting}>"Paste items"</button>
    <button on.click={@open = :adding}><Icon name={icons.plus}/>"Add an item"</button>
    <button class="primary" on.click={await issue()}>"Issue the bill"</button>
  } else {
    <button on.click={@open = :drafting}><Icon name={icons.plus}/>"Draft a new item"</button>
  }
  if @open is some(which) {
    match which {
      :details => <EditTenderDialog details={tender.details} on.close={@open = none}/>
      :pasting => <PasteItemsDialog on.close={@open = none}/>
      :drafting => <DraftItemDialog
        unit={:m2}
        on.close={@open = none}
        on.saved={router.push("/drafts/{value}")}
      />
      :adding => <AddItemDialog
        section={tender.items.last()?.section else ""}
        on.close={@open = none}
      />
    }
  }
}

view Summary(tender: Bill, latest: Published?, takes_queries: Bool) {
  live closes = tender.details.queries_close
  live has_closed = tender.issued_at is not none and not takes_queries

  <dl class="stats">
    <div>
      <dt>"Issued"</dt>
      <dd>
        if tender.issued_at is some(at) { "{locale.moment_date(at)}" } else { "Not yet" }
      </dd>
      <dd>{tender.items.size.with_noun("item", "items")}</dd>
    </div>
    <div>
      <dt>
        if @has_closed { "Queries closed on" } else { "Queries close on" }
      </dt>
      <dd>{locale.moment_date(@closes)}</dd>
      <dd>"at {locale.moment_time(@closes)}"</dd>
    </div>
    <div>
      <dt>"Latest addendum"</dt>
      if latest is some(addendum) {
        <dd>"No. {addendum.number}"</dd>
        <dd><a href="/addenda">"Published {locale.moment_date(addendum.published_at)}"</a></dd>
      } else {
        <dd>"None"</dd>
      }
    </div>
  </dl>
}
