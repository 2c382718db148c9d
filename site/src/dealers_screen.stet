// A season's dealers.
import ../../src/sales
import ./sales_form { SalesForm }
import ./season_layout { SeasonLayout }

view DealersScreen(id: Text) at "/seasons/{id}/dealers" in SeasonLayout {
  live lines = Server.sales.lines(id)

  if @lines is some(lines) { <SalesForm season_id={id} lines={lines}/> }
}
