// A season's dealers: what each has sold, and once scoring has closed, what each owes.
import extra/data_table { column, Column }
import ../../src/disabled_dealers
import ../../src/sales
import ../../src/seasons
import ../../src/standings { Standing }
import ./close_scoring { ScoredStatus }
import ./sales_form { SalesForm }
import ./season_layout { SeasonLayout }
import ./words

view DealersScreen(id: Text) at "/seasons/{id}/dealers" in SeasonLayout {
  live overview = await Server.seasons.one(id)
  live dealers = await Server.standings.list(id)

  if @overview.season.phase.is_closed {
    <DealerTable dealers={@dealers} columns={owing_columns()}/>
    <p class="muted summing-up">
      "The obligations add up to {words.credits(@dealers.sum(dealer => dealer.obligation))}, which is the credit of all the nights. Each is the dealer's share of that, rounded up or down to a whole credit."
    </p>
  } else if @overview.may_manage {
    <SalesEditor season_id={id}/>
  } else {
    <DealerTable dealers={@dealers} columns={scoring_columns()}/>
  }
}

// Only a coordinator may ask for these, so the screen can't await them.
view SalesEditor(season_id: Text) {
  live lines = Server.sales.lines(season_id)
  live disabled = Server.disabled_dealers.list(season_id)

  if @lines is some(lines) and @disabled is some(disabled) {
    <SalesForm season_id={season_id} lines={lines} disabled={disabled}/>
  }
}

fn sales_columns() -> List<Column> {
  [
    column("name", "Dealer", cell_class: "wrap"),
    column("machines", "Machines sold", width: 140),
    column("share", "Share", width: 90, numeric: true, has_data: false),
  ]
}

fn scoring_columns() -> List<Column> {
  sales_columns() + [column("has_scored", "Scores", width: 140)]
}

fn owing_columns() -> List<Column> {
  sales_columns() + [
    column("obligation", "Obligation", width: 120),
    column("night_count", "Nights", width: 90),
    column("claimed", "Claimed", width: 100),
    column("left", "Balance", width: 230),
  ]
}

view DealerTable(dealers: List<Standing>, columns: List<Column>) {
  live table = data_table.table(
    dealers,
    dealer => dealer.id,
    columns,
    default_sort: "-machines",
    is_paged: false,
  )
  live all_sold = dealers.sum(dealer => dealer.machines)

  <data_table.Table table={@table} label="Dealers" class="dealers">
    view cell(dealer, field) {
      match field {
        "name" => <span class.is-me={dealer.is_me}>{dealer.name}</span>
        "share" => "{words.share(dealer.machines, @all_sold)}"
        "has_scored" => <ScoredStatus has_scored={dealer.has_scored}/>
        "left" => <Balance dealer={dealer}/>
        else => "{@table.cell_text(dealer, field)}"
      }
    }
  </data_table.Table>
}

view Balance(dealer: Standing) {
  <span class="balance" class.success={dealer.left <= 0}>
    <Coverage dealer={dealer}/>
    {words.balance(dealer.left)}
  </span>
}

// A dealer who owes nothing has a full bar.
view Coverage(dealer: Standing) {
  <progress
    aria-label="Covered by {dealer.name}"
    max={max(1, dealer.obligation)}
    value={max(1, dealer.obligation) - max(0, dealer.left)}
  ></progress>
}
