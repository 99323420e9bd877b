// Says why a choice to let a contract renew has lapsed, if it has.
import ../rules/standings { Standing }
import ../store
import ../words

pub view LapseNote(standing: Standing) {
  if standing.lapse() is some(lapse) {
    <p class="alert warning">{words.lapse(lapse, store.register.currency)}</p>
  }
}
