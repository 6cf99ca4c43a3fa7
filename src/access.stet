// Who may see and do what. Queries and mutations get their rows from these functions, and don't
// test the user themselves.
import calls
import server/backend { Staff, User }
import ./roles { Role }

pub fn is_writer(user: User) -> Bool { user.role >= Role.writer.rank() }
pub fn is_admin(user: User) -> Bool { user.role >= Role.admin.rank() }

pub fn check_admin(staff: Staff) {
  if not is_admin(User.of_staff(staff)) { fail calls.forbidden("Only an admin can manage people.") }
}
