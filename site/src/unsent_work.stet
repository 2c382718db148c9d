// The notice of work that hasn't been saved, such as scores or a wish list that a dealer was still
// working on when time ran out.
import drafts
import router
import ../../src/seasons { Phase }
import ./season_tabs { SeasonTab }

pub type Deadline = close | deal

table Deadline.missed(self) -> Str {
  :close => "You made changes to your scores that weren't handed in before scoring closed, and didn't count."
  :deal  => "You made changes to your wish list that weren't handed in before the deal, and didn't count."
}

table Deadline.in_doubt(self) -> Str {
  :close => "The scores that you last sent may not have arrived before scoring closed. Open a night to see the points that counted."
  :deal  => "The wish list that you last sent may not have arrived before the deal. If you had a list in the deal, it's shown below."
}

// The deadline that has passed for the form on this tab of a season.
pub table passed_deadline(phase: Phase, tab: SeasonTab) -> Deadline? {
  :wishing or :claiming or :over | :nights => :close
  :claiming or :over             | :deal   => :deal
  _                              | _       => none
}

// It was sent and no answer has come, so it may have counted.
fn is_in_doubt(draft: drafts.Summary) -> Bool {
  draft.status is :sending | :sending_elsewhere | :checking | :may_be_saved
}

// `PlainLayout` and `SeasonLayout` each draw this once, above their screen.
pub view UnsentWork(passed: Deadline? = none) {
  live path = "/{router.segments().join("/")}"
  live left = drafts.all.filter(draft => draft.path == @path and not draft.has_form)

  if passed is some(deadline) and not @left.is_empty() {
    <div class="draft stack" role="status">
      if not @left.all(is_in_doubt) { <p>{deadline.missed()}</p> }
      if @left.any(is_in_doubt) { <p>{deadline.in_doubt()}</p> }
      for draft in @left if not draft.unshown.is_empty() key draft.id {
        <dl>
          for i, field in draft.unshown key i { <dt>{field.label}</dt><dd>{field.text}</dd> }
        </dl>
      }
      <div>
        <button on.click={for draft in @left { drafts.discard(draft) }}>
          "Dismiss"
        </button>
      </div>
    </div>
  } else {
    <drafts.UnsavedDrafts/>
  }
}
