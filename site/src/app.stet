// The page's frame. Its screens are chosen by the query string, so that any file host can serve it.
import icons { Icon }
import widgets/dialog { ConfirmDialog }
import widgets/toasts { ToastList }
import widgets/tooltips { Tooltips }
import ./store
import ./views/backup { StorageWarning }
import ./views/contract_screen { ContractScreen }
import ./views/overview { Overview }
import ./views/settings_screen { SettingsScreen }

// No screen deletes a contract, or replaces the register with a backup, without asking.
claim before store.apply(change, _) {
  if change is :remove(_) | :remove_examples | :restore(_) { dialog.confirm returned true }
}

claim before store.discard_set_aside() { dialog.confirm returned true }

type Screen = contracts | settings

view Page(screen: Screen = :contracts, contract: Int? = none) at "/" {
  <div class="shell">
    <header>
      <a class="brand" href="?"><Icon name={icons.calendar_clock}/>"Renewal Register"</a>
      <nav>
        <a href="?" aria-current={if screen == :contracts { "page" }}>
          <Icon name={icons.files}/>"Contracts"
        </a>
        <a href="?screen=settings" aria-current={if screen == :settings { "page" }}>
          <Icon name={icons.calendar_cog}/>"Holidays and settings"
        </a>
      </nav>
      <div class="row">
        <button class="ghost" disabled={not store.can_undo} on.click={store.undo_last()}>
          <Icon name={icons.undo_2}/>"Undo"
        </button>
        <button class="ghost" disabled={not store.can_redo} on.click={store.redo_last()}>
          <Icon name={icons.redo_2}/>"Redo"
        </button>
      </div>
    </header>
    <main class="flow">
      <StorageWarning/>
      if screen == :settings {
        <SettingsScreen/>
      } else if contract is some(id) {
        <ContractScreen key={id} id={id}/>
      } else {
        <Overview/>
      }
    </main>
    <Tooltips/>
    <ConfirmDialog/>
    <ToastList/>
  </div>
}
