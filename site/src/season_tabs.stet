// The links between a season's screens.
import router
import ../../src/seasons { Overview }

pub table SeasonTab | label: Str {
  nights            | "Nights"
  deal              | "Deal"
  dealers           | "Dealers"
  activity          | "Activity"
  settings          | "Settings"
}

// The Nights tab is at the season's own address, and each of the others adds its name to that.
pub fn current_tab() -> SeasonTab {
  name = router.segments().get(2) else return :nights
  SeasonTab.from_name(name) else :nights
}

pub view SeasonTabs(overview: Overview) {
  live id = overview.season.id

  <nav class="season-tabs" aria-label="Season">
    <TabLink tab={:nights} to="/seasons/{@id}"/>
    if overview.deal_day is not none { <TabLink tab={:deal} to="/seasons/{@id}/deal"/> }
    <TabLink tab={:dealers} to="/seasons/{@id}/dealers"/>
    if overview.season.phase.is_closed { <TabLink tab={:activity} to="/seasons/{@id}/activity"/> }
    if overview.may_manage { <TabLink tab={:settings} to="/seasons/{@id}/settings"/> }
  </nav>
}

view TabLink(tab: SeasonTab, to: Href) {
  <a href={to} aria-current={if tab == current_tab() { "page" }}>
    {tab.label}
  </a>
}
