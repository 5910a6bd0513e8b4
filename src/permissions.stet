// Who may change which rows. `State.rules` applies these to every change, so they stop a mutation
// that forgets to ask access.stet. They share no code with that file, so that one slip can't
// undo both.
import ./roles { Role }
import ./state { State }

// The user who is making a change.
pub data Author { id: Text, rank: Int }

fn Author.is_admin(self) -> Bool { @rank >= Role.admin.rank() }

pub fn Author.may_change_accounts(self, before: State, after: State) -> Bool {
  after.accounts.all_changes(before.accounts, (id, _, _) => id == @id or @is_admin())
}

pub fn Author.may_change_centers(self, before: State, after: State) -> Bool {
  after.centers.all_changes(before.centers, (_, _, _) => @is_admin())
}
