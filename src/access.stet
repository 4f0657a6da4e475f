// Who may do what. Each account is the permitting clerk's or a technician's.
import server/http

// Technicians have role 0.
pub const clerk_role = 1

pub type Clerk = http.Staff<Text>
