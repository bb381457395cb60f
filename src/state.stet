// The stored data, and the rules that every change to it has to pass.
import error
import server/saved_state { Tx }
import server/store
import ./access { KeyRole }
import ./staging { NoticeDays }

const name_characters = ascii_set("abcdefghijklmnopqrstuvwxyz0123456789-_")

pub type Name = Text
  where 1 <= it.size <= 64 and it.bytes.all(byte => name_characters.has(byte)),
    "must be 1 to 64 lower-case letters, digits, hyphens or underscores"

pub data Customer { notice_days: NoticeDays }

// Only the hash of a key's token is stored.
pub data ApiKey { hash: Text, role: KeyRole, name: Name }

pub data KeyIndexes { hash: store.Index<Text> }

pub KeyIndexes is store.Indexes<Text, ApiKey> {
  fn add_keys(edit self, _id: Text, key: ApiKey) { @hash.add_unique(key.hash) }
}

pub type State {
  pub keys: store.Table<Text, ApiKey, store.InMemory, KeyIndexes> = store.Table(),  // by id
  pub customers: store.Table<Text, Customer> = store.Table(),                       // by name
}

pub State is store.Tables

pub const database = saved_state.Database<State>.new()

pub State is saved_state.Stored {
  // A key may have been revoked since its request began.
  fn check_caller(self, user: saved_state.AppUser, _now: Moment) {
    hash = user.key_hash else return
    if @keys.find(it => it.hash, hash) is none { fail error.new(401, code: "key_revoked") }
  }

  fn rules(before: State, after: State, edit tx: Tx) {
    // A new table won't compile until it's listed here.
    State { keys, customers } = after
    is_manager = tx.role >= access.manager_role

    keys_by_manager = keys.all_changes(before.keys, (_, _, _) => is_manager)
    tx.guard_rule("only a manager issues or revokes a key", keys_by_manager)

    terms_by_manager = customers.all_changes(before.customers, (_, _, _) => is_manager)
    tx.guard_rule("only a manager sets a customer's terms", terms_by_manager)

    // Publishing writes a row for each customer, all in one change.
    within_quota = customers.size() <= 10_000
    tx.guard_rule(
      "the quota of customers",
      within_quota,
      message: "There are 10,000 customers already.",
    )
  }
}
