// Where a coordinator corrects a season, or deletes it.
import calls
import editing { Draft }
import router
import widgets/dialog
import widgets/toasts
import ../../src/seasons { Summary }
import ./season_fields { SeasonFields }
import ./season_layout { SeasonLayout }

view SettingsScreen(id: Text) at "/seasons/{id}/settings" in SeasonLayout {
  live overview = await Server.seasons.one(id)
  live zones = await Server.seasons.time_zones()
  live season = @overview.season
  live are_terms_fixed = @season.phase is not :setting_up
  var draft = Draft.of(@season.details)

  // Locking the fields doesn't take back what was typed in them, and the server would refuse that.
  task restore_fixed_terms {
    run while @are_terms_fixed

    @draft.terms.set(@season.details.terms)
  }

  <form
    class="card compact"
    edits={edit @draft}
    key={id}
    on.submit={
      await Server.seasons.update(id, form)
      toasts.show("The season is saved.", kind: :success)
    }
  >
    <SeasonFields draft={edit @draft} zones={@zones} are_terms_fixed={@are_terms_fixed}/>
    <footer><button class="primary">"Save"</button></footer>
  </form>
  if not @season.phase.is_closed { <DeleteSeason season={@season}/> }
}

view DeleteSeason(season: Summary) {
  live decision = calls.deciding_on(season)

  fn delete() {
    question = "Delete {season.details.name}?"
    detail = "Its sales and any scores go with it. This can't be undone."
    if await dialog.confirm(question, detail: detail, accept: "Delete it", is_destructive: true) {
      await Server.seasons.delete(@decision.seen)
      router.push("/")
    }
  }

  <div class="card compact row">
    <p>"A season can be deleted until scoring closes."</p>
    <button class="danger end" on.click={await delete()}>"Delete season"</button>
  </div>
}
