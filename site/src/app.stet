// A page for drafting call overflow rules, and trying them on a made-up shift.
import widgets/dialog
import widgets/shortcuts
import widgets/tabs
import widgets/toasts
import widgets/tooltips
import ./rules/workspace { Workspace }
import ./state/commands
import ./state/saving
import ./state/screen { Screen }
import ./views/clause_list { ClauseList }
import ./views/compare_screen { CompareScreen }
import ./views/draft_list { DraftList }
import ./views/headline { Headline }
import ./views/load_screen { LoadScreen }
import ./views/masthead { Masthead }
import ./views/pool_screen { PoolScreen }
import ./views/save_notice { SaveNotice }
import ./views/stage { Stage }
import ./views/targets_screen { TargetsScreen }
import ./views/team_screen { TeamScreen }
import ./views/waits_screen { WaitsScreen }
import ./views/warnings { Warnings }

// No control deletes a draft without asking.
claim before Workspace.delete_draft { dialog.confirm returned true }

view Page() {
  var listener = shortcuts.Listener()

  <div
    class="app"
    class.unsaved={saving.has_unsaved_changes}
    on.keydown={if @listener.press(event, commands.all) is some(id) { commands.perform(id) }}
  >
    <Masthead/>
    <main class="workbench">
      <div class="rules">
        <DraftList/>
        <ClauseList/>
      </div>
      <div class="results">
        <Headline/>
        <Warnings/>
        <Screens/>
      </div>
    </main>
    if saving.has_unsaved_changes { <SaveNotice/> }
    <dialog.ConfirmDialog/>
    <toasts.ToastList/>
    <tooltips.Tooltips/>
  </div>
}

view Screens() {
  <tabs.Tabs
    id="screens"
    aria-label="Results"
    items={Screen.all}
    selected={screen.shown}
    on.select={screen.show(value)}
  >
    view label(item) { {item.label} }
  </tabs.Tabs>
  <tabs.Panel id="screens" class="screen">
    match screen.shown {
      :replay => <Stage/>
      :pool => <PoolScreen/>
      :waits => <WaitsScreen/>
      :load => <LoadScreen/>
      :compare => <CompareScreen/>
      :targets => <TargetsScreen/>
      :team => <TeamScreen/>
    }
  </tabs.Panel>
}
