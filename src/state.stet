// The stored data, and the rules that every change to it has to pass.
import server/private_rows { Private }
import server/saved_state { Tx }
import server/store

pub type Title = Text where 1 <= it.size <= 200

pub data Sale { title: Title, seller: Text, created_at: Moment }

pub data SaleIndexes { seller: store.Index<Text> }

pub SaleIndexes is store.Indexes<Text, Private<Sale>> {
  fn add_keys(edit self, _id: Text, stored: Private<Sale>) {
    @seller.add(stored.read_for_index(@seller).seller)
  }
}

// Every key begins with a sale's id, which is also the owner of the `Private` row.
pub type State {
  pub sales: store.Table<Text, Private<Sale>, store.InMemory, SaleIndexes> = store.Table(),
}

pub State is store.Tables

pub const database = saved_state.Database<State>.new()

pub State is saved_state.Stored {
  keeps_members = true

  fn rules(_before: State, after: State, edit tx: Tx) {
    // A new table won't compile until it's listed here.
    State { sales } = after

    tx.guard_rule(
      "a seller has at most 1,000 sales",
      sales.count_by(it => it.seller, tx.user_id) <= 1_000,
      message: "You have too many sales. Delete an old one.",
    )
  }
}
