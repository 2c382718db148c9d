// Tells a dealer of scores or a wish list that they were still working on when time ran out.
import drafts
import router
import ../../src/seasons { Summary }

type Deadline = close | deal

table Deadline.missed(self) -> Str {
  :close => "You made changes to your scores that weren't handed in before scoring closed, and didn't count."
  :deal  => "You made changes to your wish list that weren't handed in before the deal, and didn't count."
}

table Deadline.in_doubt(self) -> Str {
  :close => "The scores that you last sent may not have arrived before scoring closed. Open a night to see the points that counted."
  :deal  => "The wish list that you last sent may not have arrived before the deal. If you had a list in the deal, it's shown below."
}

// The deadline that has passed for the form on this tab of the season.
fn passed_deadline(season: Summary, tab: Str) -> Deadline? {
  if not season.phase.is_closed { return none }
  if tab == "" { return :close }
  if tab == "deal" and season.phase is not :wishing { :deal } else { none }
}

// It was sent and no answer has come, so it may have counted.
fn is_in_doubt(draft: drafts.Summary) -> Bool {
  draft.status is :sending | :sending_elsewhere | :checking | :may_be_saved
}

// On a season's screens, this takes the place of `drafts.UnsavedDrafts`.
pub view UnsentWork(season: Summary, tab: Str) {
  live path = "/{router.segments().join("/")}"
  live left = drafts.all.filter(draft => draft.path == @path and not draft.has_form)

  if passed_deadline(season, tab) is some(deadline) and not @left.is_empty() {
    <div class="draft stack" role="status">
      if not @left.all(is_in_doubt) { <p>{deadline.missed()}</p> }
      if @left.any(is_in_doubt) { <p>{deadline.in_doubt()}</p> }
      for draft in @left if not draft.unshown.is_empty() key draft.id {
        <dl>
          for i, field in draft.unshown key i { <dt>{field.label}</dt><dd>{field.text}</dd> }
        </dl>
      }
      <div>
        <button on.click={for draft in @left { drafts.discard(draft) }}>
          "Dismiss"
        </button>
      </div>
    </div>
  } else {
    <drafts.UnsavedDrafts/>
  }
}
