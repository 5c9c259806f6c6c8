// The ledger as it's kept in the browser, where every tab shares it.
import storage
import ./ledger { Entry, Ledger }

live slot = storage.slot("ledger", Ledger {})
pub live kept = @slot.value

pub fn enter(entry: Entry) { @slot.change(it => it.enter(entry)) }

pub fn clear() { @slot.change(it => it.clear()) }
