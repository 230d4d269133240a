// A page for drafting call overflow rules, and trying them on a made-up shift.
import widgets/toasts
import widgets/tooltips
import ./views/clause_list { ClauseList }
import ./views/draft_list { DraftList }
import ./views/headline { Headline }
import ./views/masthead { Masthead }
import ./views/stage { Stage }

view Page() {
  <div class="app">
    <Masthead/>
    <main class="workbench">
      <div class="rules">
        <DraftList/>
        <ClauseList/>
      </div>
      <div class="results">
        <Headline/>
        <Stage/>
      </div>
    </main>
    <toasts.ToastList/>
    <tooltips.Tooltips/>
  </div>
}
