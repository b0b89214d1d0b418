// The stored data, and the rules that every change to it has to pass.
import json
import server/private_rows { Private }
import server/saved_state { Tx }
import server/store

pub type Title = Text where 1 <= it.size <= 200

pub type Role = seller | assistant
pub Role is json.Json

pub const max_assistants = 20

pub data Assistant { id: Text, name: Text }

pub data Sale { title: Title, seller: Text, created_at: Moment, assistants: List<Assistant> = [] }

pub fn Sale.role_of(self, member: Str) -> Role? {
  if member == @seller { return :seller }
  if @assistants.any(it => it.id == member) { :assistant } else { none }
}

pub data SaleIndexes { seller: store.Index<Text>, people: store.Index<Text> }

pub SaleIndexes is store.Indexes<Text, Private<Sale>> {
  fn add_keys(edit self, _id: Text, stored: Private<Sale>) {
    sale = stored.read_for_index(@people)
    @seller.add(sale.seller)
    @people.add(sale.seller)
    for assistant in sale.assistants { @people.add(assistant.id) }
  }
}

// Every key begins with a sale's id, which is also the owner of the `Private` row.
pub type State {
  pub sales: store.Table<Text, Private<Sale>, store.InMemory, SaleIndexes> = store.Table(),
}

pub State is store.Tables

pub const database = saved_state.Database<State>.new()

pub fn State.remove_sale(edit self, id: Str) {
  State { sales: _ } = self  // A new table won't compile until it's listed here.
  @sales.remove(id)
}

pub State is saved_state.Stored {
  keeps_members = true

  fn rules(before: State, after: State, edit tx: Tx) {
    // A new table won't compile until it's listed here.
    State { sales } = after

    by_the_right_people = sales.all_changes(before.sales, (id, old_row, new_row) => {
      reader = private_rows.read_as(id)
      may_change_sale(tx.user_id, old_row?.read(reader), new_row?.read(reader))
    })

    tx.guard_rule("only its seller manages a sale", by_the_right_people)

    tx.guard_rule(
      "a seller has at most 1,000 sales",
      sales.count_by(it => it.seller, tx.user_id) <= 1_000,
      message: "You have too many sales. Delete an old one.",
    )
  }
}

fn may_change_sale(member: Str, before: Sale?, after: Sale?) -> Bool {
  (before is none or before?.seller == member) and (after is none or after?.seller == member)
}
