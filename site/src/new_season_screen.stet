import editing { Draft }
import locale
import router
import ../../src/seasons { Details }
import ./layout { PlainLayout }
import ./season_fields { SeasonFields }

view NewSeasonScreen() at "/new-season" in PlainLayout {
  live zones = await Server.seasons.time_zones()
  var draft =
    Draft<Details>.blank().preset((edit new) => new.terms.zone.set(locale.zone_name() else "UTC"))

  <title>"New season"</title>
  <hgroup>
    <h1>"New season"</h1>
    <p>"You'll add the dealers next. They see nothing until you open scoring."</p>
  </hgroup>
  <form
    class="card compact"
    edits={edit @draft}
    key={1}
    on.submit={
      id = await Server.seasons.create(form)
      router.push("/seasons/{id}/dealers")
    }
  >
    <SeasonFields draft={edit @draft} zones={@zones}/>
    <footer>
      <button class="primary">"Create season"</button>
      <button type="button" on.click={router.push("/")}>"Cancel"</button>
    </footer>
  </form>
}
