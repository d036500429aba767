// Proves that showing a manifest gives away nothing about anyone else's.
part of manifests

type Outcome = shown(ManifestView) | refused(error.Error)

fn outcome_of_showing(state: State, caller: SignedIn<Text>, id: Str) -> Outcome {
  :shown(view_own(state, caller, id) catch refusal { return :refused(refusal) })
}

// Adding, changing or removing someone else's manifest makes no difference to what a caller is
// shown for any id, or to how they're refused. Nothing calls this: it's here to be proved.
pub fn others_manifests_are_hidden(
  edit state: State,
  caller: SignedIn<Text>,
  id: Str,
  others_key: (Text, Text),
  others_row: Private<Saved>?,
) -> ProofOnly<Bool> fails nothing {
  claim result

  if others_key.0 == caller.id { return proof_only(true) }
  before = outcome_of_showing(state, caller, id)
  match others_row {
    some(row) => state.manifests.put(others_key, row)
    none => state.manifests.remove(others_key)
  }

  after = outcome_of_showing(state, caller, id)
  proof_only(identical(before, after))
}
