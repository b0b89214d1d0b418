// Proves that the check on a sale tells a stranger nothing about it. Nothing calls this code.
part of access

type Answer = admitted(Role, Sale, Setup) | refused(error.Error)

fn answer(state: State, member: Str, id: Str, task: Task) -> Answer {
  viewer = admit(state, member, id, task) catch refusal { return :refused(refusal) }
  :admitted(viewer.role, viewer.sale, viewer.setup(state))
}

// Whichever sale the member asks for, they get the same answer as if `hidden` didn't exist.
pub fn hides_sale_from_strangers(
  edit state: State,
  member: Str,
  asked: Str,
  task: Task,
  hidden: Str,
) -> ProofOnly<Bool> fails nothing {
  claim result

  stored = state.sales.get(hidden) else return proof_only(true)
  sale = stored.read(private_rows.read_as(hidden)) else return proof_only(true)
  if sale.seller == member or sale.assistants.any(it => it.id == member) { return proof_only(true) }

  before = answer(state, member, asked, task)
  state.remove_sale(hidden)
  after = answer(state, member, asked, task)
  proof_only(identical(before, after))
}
