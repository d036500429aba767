// Who may do what. Handlers don't test the caller themselves.
import error
import server/http { SignedIn }
import server/private_rows { Private, Reader }
import server/saved_state { Tx }
import ./state { Role, Saved, State }

pub type Action = get_tile | upload | browse | withdraw | get_withdrawn_image | order

table role_allows(role: Role, action: Action) -> Bool {
  _         | :get_tile          => true
  :customer | :order             => true
  :station  | :upload or :browse => true
  :quality  | :browse or :withdraw or :get_withdrawn_image => true
  _         | _                  => false
}

// A member whose role allows what they asked to do.
pub check Viewer { reader: Reader, role: Role }

pub fn viewer_for(state: State, caller: SignedIn<Text>, action: Action) -> Viewer {
  claim if succeeds { result.reader.owner == caller.id }

  Viewer { reader: private_rows.read_as(caller.id), role: permitted_role(state, caller.id, action) }
}

// Use this inside a change, so that a proof of the rules knows who it's for.
pub fn writer_for(state: State, tx: Tx, action: Action) -> Viewer {
  claim if succeeds { result.reader.owner == tx.user_id }

  Viewer {
    reader: private_rows.read_as(tx.user_id),
    role: permitted_role(state, tx.user_id, action),
  }
}

pub fn Viewer.may(self, action: Action) -> Bool { role_allows(@role, action) }

fn permitted_role(state: State, member: Str, action: Action) -> Role {
  role = state.roles.get(member)
    else fail error.forbidden("An admin has to give you a role first.", code: "no_role")
  if not role_allows(role, action) {
    fail error.forbidden("Your role can't do that.", code: "not_allowed")
  }

  role
}

pub fn Viewer.customer(self) -> Str { @reader.owner }

// The key of one of the viewer's manifests.
pub fn Viewer.key(self, id: Str) -> (Text, Text) { (@reader.owner, id) }

pub fn read_manifest(viewer: Viewer, stored: Private<Saved>) -> Saved? {
  claim if result is not none { stored.owner == viewer.reader.owner }

  stored.read(viewer.reader)
}

// Someone else's manifest gets 404, as if it didn't exist.
pub fn manifest(state: State, viewer: Viewer, id: Str) -> Saved {
  error.found(read_manifest(viewer, error.found(state.manifests.get(viewer.key(id)))))
}
